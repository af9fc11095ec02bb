{"setup":{"duel":{"arena":"lace","computer":null,"first":"gold"}},"shots":[
  {"puck":7,"heading":178,"power":67},
  {"puck":1,"heading":305,"power":77},
  {"puck":4,"heading":62,"power":7},
  {"puck":2,"heading":7,"power":81},
  {"puck":6,"heading":195,"power":48},
  {"puck":3,"heading":84,"power":8},
  {"puck":5,"heading":303,"power":9},
  {"puck":0,"heading":40,"power":9},
  {"puck":5,"heading":204,"power":12},
  {"puck":0,"heading":337,"power":42},
  {"puck":5,"heading":324,"power":12}
],"last_duel":{"arena":"lace","computer":null,"first":"red"},"solved":[],"is_muted":true}
