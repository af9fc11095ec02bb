{"setup":{"duel":{"arena":"lace","computer":null,"first":"gold"}},"shots":[
  {"puck":7,"heading":149,"power":84,"tracking":"whole_line"},
  {"puck":3,"heading":337,"power":50,"tracking":"whole_line"},
  {"puck":7,"heading":352,"power":34,"tracking":"whole_line"},
  {"puck":0,"heading":260,"power":63,"tracking":"whole_line"},
  {"puck":5,"heading":231,"power":70,"tracking":"whole_line"},
  {"puck":0,"heading":96,"power":23,"tracking":"whole_line"},
  {"puck":4,"heading":65,"power":13,"tracking":"whole_line"},
  {"puck":0,"heading":175,"power":31,"tracking":"whole_line"},
  {"puck":4,"heading":173,"power":99,"tracking":"whole_line"}
],"last_duel":{"arena":"lace","computer":null,"first":"red"},"solved":[],"is_muted":true}
