{"setup":{"duel":{"arena":"well","computer":null,"first":"red"}},"shots":[
  {"puck":1,"heading":277,"power":25,"tracking":"whole_line"},
  {"puck":7,"heading":208,"power":100,"tracking":"whole_line"},
  {"puck":3,"heading":355,"power":90,"tracking":"whole_line"},
  {"puck":7,"heading":108,"power":11,"tracking":"whole_line"},
  {"puck":3,"heading":216,"power":33,"tracking":"whole_line"},
  {"puck":5,"heading":145,"power":84,"tracking":"whole_line"},
  {"puck":2,"heading":344,"power":12,"tracking":"whole_line"},
  {"puck":7,"heading":335,"power":36,"tracking":"whole_line"},
  {"puck":0,"heading":350,"power":44,"tracking":"whole_line"},
  {"puck":6,"heading":308,"power":84,"tracking":"whole_line"}
],"last_duel":{"arena":"well","computer":null,"first":"red"},"solved":[],"is_muted":true}
