{"setup":{"duel":{"arena":"flagstones","computer":null,"first":"gold"}},"shots":[
  {"puck":6,"heading":200,"power":95,"tracking":"whole_line"},
  {"puck":2,"heading":214,"power":86,"tracking":"whole_line"},
  {"puck":5,"heading":256,"power":100,"tracking":"whole_line"},
  {"puck":1,"heading":109,"power":16,"tracking":"whole_line"},
  {"puck":7,"heading":32,"power":65,"tracking":"whole_line"},
  {"puck":3,"heading":320,"power":40,"tracking":"whole_line"},
  {"puck":5,"heading":243,"power":72,"tracking":"whole_line"},
  {"puck":3,"heading":148,"power":100,"tracking":"whole_line"},
  {"puck":4,"heading":227,"power":6,"tracking":"whole_line"},
  {"puck":0,"heading":181,"power":11,"tracking":"whole_line"},
  {"puck":4,"heading":12,"power":45,"tracking":"whole_line"},
  {"puck":3,"heading":9,"power":90,"tracking":"whole_line"},
  {"puck":6,"heading":278,"power":11,"tracking":"whole_line"},
  {"puck":3,"heading":53,"power":51,"tracking":"whole_line"},
  {"puck":6,"heading":272,"power":42,"tracking":"whole_line"},
  {"puck":3,"heading":312,"power":84,"tracking":"whole_line"}
],"last_duel":{"arena":"flagstones","computer":null,"first":"red"},"solved":[],"is_muted":true}
