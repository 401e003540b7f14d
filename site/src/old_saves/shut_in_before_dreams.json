{"night_number":2,"nights":[[0,{"turns":[{"who":0,"move":"step_both_ways"},{"who":0,"move":{"perform":0}},{"who":0,"move":{"perform":1}},{"who":0,"move":{"walk":"cloakroom"}},{"who":0,"move":{"perform":3}},{"who":0,"move":{"walk":"hall"}},{"who":1,"move":{"perform":4}},{"who":1,"move":{"perform":5}},{"who":1,"move":{"walk":"pantry"}},{"who":1,"move":{"walk":"hall"}},{"who":1,"move":{"rejoin":0}},{"who":0,"move":"leave"}],"flames":3}],[2,{"turns":[{"who":0,"move":{"step":"left"}},{"who":0,"move":{"perform":0}},{"who":0,"move":{"walk":"orangery"}},{"who":0,"move":{"walk":"jetty"}},{"who":0,"move":{"walk":"cistern"}}],"flames":0}]]}
