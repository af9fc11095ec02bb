{"setup":{"duel":{"arena":"rafts","computer":null,"first":"red"}},"shots":[
  {"puck":0,"heading":281,"power":95,"tracking":"whole_line"},
  {"puck":4,"heading":163,"power":6,"tracking":"whole_line"},
  {"puck":1,"heading":354,"power":66,"tracking":"whole_line"},
  {"puck":6,"heading":136,"power":17,"tracking":"whole_line"},
  {"puck":3,"heading":322,"power":84,"tracking":"whole_line"},
  {"puck":7,"heading":96,"power":23,"tracking":"whole_line"},
  {"puck":2,"heading":87,"power":17,"tracking":"whole_line"},
  {"puck":7,"heading":129,"power":19,"tracking":"whole_line"}
],"last_duel":{"arena":"rafts","computer":null,"first":"red"},"solved":[],"is_muted":true}
