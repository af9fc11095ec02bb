{"setup":{"duel":{"arena":"well","computer":null,"first":"red"}},"shots":[
  {"puck":1,"heading":235,"power":15},
  {"puck":4,"heading":196,"power":99},
  {"puck":3,"heading":169,"power":11},
  {"puck":4,"heading":242,"power":57},
  {"puck":1,"heading":247,"power":68},
  {"puck":5,"heading":234,"power":98},
  {"puck":3,"heading":50,"power":5},
  {"puck":7,"heading":336,"power":12},
  {"puck":3,"heading":200,"power":10},
  {"puck":5,"heading":128,"power":9},
  {"puck":3,"heading":120,"power":28},
  {"puck":5,"heading":159,"power":85},
  {"puck":1,"heading":258,"power":12},
  {"puck":7,"heading":280,"power":84},
  {"puck":3,"heading":8,"power":87},
  {"puck":6,"heading":267,"power":32},
  {"puck":1,"heading":9,"power":90}
],"last_duel":{"arena":"well","computer":null,"first":"red"},"solved":[],"is_muted":true}
