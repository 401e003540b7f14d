{"night_number":4,"nights":[
[0,{"turns":[
  {"who":0,"move":"step_both_ways"},
  {"who":0,"move":{"perform":0}},
  {"who":0,"move":{"perform":1}},
  {"who":0,"move":{"walk":"cloakroom"}},
  {"who":0,"move":{"walk":"hall"}},
  {"who":1,"move":{"perform":4}},
  {"who":1,"move":{"perform":5}},
  {"who":1,"move":{"perform":6}},
  {"who":1,"move":{"walk":"pantry"}},
  {"who":1,"move":{"walk":"hall"}},
  {"who":0,"move":{"rejoin":1}},
  {"who":0,"move":"leave"}
],"flames":3}],
[1,{"turns":[
  {"who":0,"move":"step_both_ways"},
  {"who":0,"move":{"perform":0}},
  {"who":0,"move":{"walk":"balcony"}},
  {"who":0,"move":{"perform":2}},
  {"who":0,"move":{"walk":"salon"}},
  {"who":0,"move":{"perform":1}},
  {"who":0,"move":{"walk":"gallery"}},
  {"who":0,"move":{"walk":"ballroom"}},
  {"who":1,"move":{"perform":3}},
  {"who":1,"move":{"walk":"clock_room"}},
  {"who":1,"move":{"perform":5}},
  {"who":1,"move":{"walk":"map_room"}},
  {"who":1,"move":{"walk":"cloakroom"}},
  {"who":1,"move":{"walk":"ballroom"}},
  {"who":0,"move":{"rejoin":1}},
  {"who":0,"move":{"perform":6}},
  {"who":0,"move":{"walk":"cloakroom"}},
  {"who":0,"move":{"walk":"hall"}},
  {"who":0,"move":"leave"}
],"flames":3}],
[2,{"turns":[
  {"who":0,"move":"step_both_ways"},
  {"who":0,"move":{"perform":0}},
  {"who":0,"move":{"perform":1}},
  {"who":0,"move":{"walk":"orangery"}},
  {"who":0,"move":{"walk":"jetty"}},
  {"who":0,"move":{"walk":"cistern"}},
  {"who":1,"move":{"perform":2}},
  {"who":1,"move":{"perform":3}},
  {"who":1,"move":{"walk":"cloakroom"}},
  {"who":1,"move":{"perform":4}},
  {"who":1,"move":{"walk":"theater"}},
  {"who":1,"move":{"walk":"cistern"}},
  {"who":0,"move":{"rejoin":1}},
  {"who":0,"move":{"perform":5}},
  {"who":0,"move":{"walk":"jetty"}},
  {"who":0,"move":{"walk":"orangery"}},
  {"who":0,"move":{"walk":"parlor"}},
  {"who":0,"move":{"walk":"chapel"}},
  {"who":0,"move":{"perform":7}},
  {"who":0,"move":{"walk":"hall"}},
  {"who":0,"move":"leave"}
],"flames":3}],
[3,{"turns":[
  {"who":0,"move":"step_both_ways"},
  {"who":1,"move":{"walk":"dressing_room"}},
  {"who":1,"move":"step_both_ways"},
  {"who":1,"move":{"perform":4}},
  {"who":1,"move":{"perform":5}},
  {"who":1,"move":{"walk":"ballroom"}},
  {"who":1,"move":{"walk":"orangery"}},
  {"who":1,"move":{"perform":7}},
  {"who":1,"move":{"perform":8}},
  {"who":2,"move":{"perform":9}},
  {"who":2,"move":{"walk":"pantry"}},
  {"who":2,"move":{"walk":"orangery"}},
  {"who":1,"move":{"rejoin":2}},
  {"who":0,"move":{"perform":0}},
  {"who":0,"move":{"walk":"gallery"}},
  {"who":0,"move":{"walk":"clock_room"}},
  {"who":0,"move":{"perform":3}},
  {"who":0,"move":{"walk":"gallery"}},
  {"who":0,"move":{"walk":"cloakroom"}},
  {"who":0,"move":{"walk":"ballroom"}},
  {"who":1,"move":{"walk":"ballroom"}},
  {"who":1,"move":{"walk":"aviary"}},
  {"who":1,"move":{"perform":6}},
  {"who":1,"move":{"walk":"ballroom"}},
  {"who":0,"move":{"rejoin":1}},
  {"who":0,"move":{"perform":11}},
  {"who":0,"move":{"walk":"cloakroom"}},
  {"who":0,"move":{"walk":"hall"}},
  {"who":0,"move":"leave"}
],"flames":3}],
[4,{"turns":[
  {"who":0,"move":"step_both_ways"},
  {"who":1,"move":{"perform":1}},
  {"who":1,"move":{"walk":"gallery"}},
  {"who":1,"move":"step_both_ways"},
  {"who":1,"move":{"perform":13}},
  {"who":1,"move":{"walk":"ballroom"}},
  {"who":2,"move":{"perform":3}},
  {"who":2,"move":{"walk":"cistern"}},
  {"who":2,"move":{"perform":11}},
  {"who":2,"move":{"walk":"hall"}},
  {"who":2,"move":{"walk":"ballroom"}},
  {"who":1,"move":{"rejoin":2}},
  {"who":0,"move":{"perform":0}},
  {"who":0,"move":{"walk":"dressing_room"}},
  {"who":0,"move":{"step":"left"}},
  {"who":0,"move":{"perform":2}},
  {"who":0,"move":{"walk":"music_room"}},
  {"who":0,"move":{"perform":10}},
  {"who":0,"move":{"walk":"cloakroom"}},
  {"who":1,"move":{"perform":9}},
  {"who":1,"move":{"walk":"cloakroom"}},
  {"who":1,"move":{"perform":7}},
  {"who":0,"move":{"rejoin":1}},
  {"who":0,"move":{"walk":"ballroom"}},
  {"who":0,"move":{"perform":8}},
  {"who":0,"move":{"walk":"theater"}},
  {"who":0,"move":{"perform":12}},
  {"who":0,"move":{"walk":"ballroom"}},
  {"who":0,"move":{"perform":14}},
  {"who":0,"move":{"walk":"hall"}},
  {"who":0,"move":"leave"}
],"flames":3}]
]}
