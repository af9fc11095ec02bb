{"setup":{"duel":{"arena":"rafts","computer":null,"first":"red"}},"shots":[
  {"puck":0,"heading":281,"power":95},
  {"puck":4,"heading":180,"power":83},
  {"puck":1,"heading":1,"power":85},
  {"puck":6,"heading":151,"power":7},
  {"puck":1,"heading":70,"power":31},
  {"puck":7,"heading":16,"power":5},
  {"puck":3,"heading":208,"power":5},
  {"puck":7,"heading":192,"power":20},
  {"puck":3,"heading":275,"power":7},
  {"puck":7,"heading":86,"power":82}
],"last_duel":{"arena":"rafts","computer":null,"first":"red"},"solved":[],"is_muted":true}
