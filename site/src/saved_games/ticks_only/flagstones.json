{"setup":{"duel":{"arena":"flagstones","computer":null,"first":"gold"}},"shots":[
  {"puck":4,"heading":194,"power":73},
  {"puck":0,"heading":6,"power":68},
  {"puck":6,"heading":63,"power":83},
  {"puck":3,"heading":175,"power":12},
  {"puck":5,"heading":180,"power":80},
  {"puck":3,"heading":223,"power":74},
  {"puck":5,"heading":215,"power":96},
  {"puck":0,"heading":257,"power":86},
  {"puck":4,"heading":272,"power":33},
  {"puck":2,"heading":6,"power":45},
  {"puck":4,"heading":69,"power":33},
  {"puck":1,"heading":350,"power":63},
  {"puck":7,"heading":182,"power":49},
  {"puck":2,"heading":105,"power":30},
  {"puck":7,"heading":75,"power":42},
  {"puck":2,"heading":170,"power":84},
  {"puck":4,"heading":53,"power":51}
],"last_duel":{"arena":"flagstones","computer":null,"first":"red"},"solved":[],"is_muted":true}
