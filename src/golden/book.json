{"month":{"ledger":{"layout":{"figures":[{"name":"gas","kind":"expense","system":"utility"},{"name":"fitters","kind":"expense","system":"payroll"},{"name":"machinists","kind":"expense","system":"payroll"},{"name":"vans","kind":"expense","system":"works"},{"name":"castings","kind":"expense","system":"works"},{"name":"area-maintenance","kind":"usage","system":"works"},{"name":"area-machining","kind":"usage","system":"works"},{"name":"jobs-machining","kind":"usage","system":"works"},{"name":"jobs-pumps","kind":"usage","system":"works"},{"name":"hours-pumps","kind":"usage","system":"payroll"},{"name":"hours-valves","kind":"usage","system":"payroll"},{"name":"miles-valves","kind":"usage","system":"works"},{"name":"miles-repairs","kind":"usage","system":"works"}],"centers":[{"name":"heating","sources":[{"expense":0}],"shares":[{"to":1,"by":5},{"to":2,"by":6}]},{"name":"maintenance","sources":[{"expense":1},{"share":[0,0]}],"shares":[{"to":2,"by":7},{"to":4,"by":8}]},{"name":"machining","sources":[{"expense":2},{"share":[0,1]},{"share":[1,0]}],"shares":[{"to":4,"by":9},{"to":5,"by":10}]},{"name":"transport","sources":[{"expense":3}],"shares":[{"to":5,"by":11},{"to":6,"by":12}]},{"name":"pumps","sources":[{"expense":4},{"share":[1,1]},{"share":[2,0]}],"shares":[]},{"name":"valves","sources":[{"share":[2,1]},{"share":[3,0]}],"shares":[]},{"name":"repairs","sources":[{"share":[3,1]}],"shares":[]}]},"readings":[{"value":{"money":900.00},"origin":{"estimate":"Ruth"}},{"value":{"money":2700.00},"origin":"system"},{"value":{"money":8000.00},"origin":"system"},{"value":{"money":600.00},"origin":{"hand":"Tom"}},{"value":{"money":4000.00},"origin":"system"},{"value":{"quantity":100.000000},"origin":"system"},{"value":{"quantity":200.000000},"origin":"system"},{"value":{"quantity":4.000000},"origin":"system"},{"value":{"quantity":1.000000},"origin":"system"},{"value":{"quantity":200.000000},"origin":"system"},{"value":{"quantity":100.000000},"origin":"system"},{"value":{"quantity":30.000000},"origin":"system"},{"value":{"quantity":20.000000},"origin":"system"}],"accounts":[{"costs":[{"amount":900.00,"is_estimated":true}],"usage":[{"quantity":100.000000,"is_estimated":false},{"quantity":200.000000,"is_estimated":false}],"total":{"amount":900.00,"is_estimated":true},"shares":[{"amount":300.00,"is_estimated":true},{"amount":600.00,"is_estimated":true}]},{"costs":[{"amount":2700.00,"is_estimated":false},{"amount":300.00,"is_estimated":true}],"usage":[{"quantity":4.000000,"is_estimated":false},{"quantity":1.000000,"is_estimated":false}],"total":{"amount":3000.00,"is_estimated":true},"shares":[{"amount":2400.00,"is_estimated":true},{"amount":600.00,"is_estimated":true}]},{"costs":[{"amount":8000.00,"is_estimated":false},{"amount":600.00,"is_estimated":true},{"amount":2400.00,"is_estimated":true}],"usage":[{"quantity":200.000000,"is_estimated":false},{"quantity":100.000000,"is_estimated":false}],"total":{"amount":11000.00,"is_estimated":true},"shares":[{"amount":7333.33,"is_estimated":true},{"amount":3666.67,"is_estimated":true}]},{"costs":[{"amount":600.00,"is_estimated":false}],"usage":[{"quantity":30.000000,"is_estimated":false},{"quantity":20.000000,"is_estimated":false}],"total":{"amount":600.00,"is_estimated":false},"shares":[{"amount":360.00,"is_estimated":false},{"amount":240.00,"is_estimated":false}]},{"costs":[{"amount":4000.00,"is_estimated":false},{"amount":600.00,"is_estimated":true},{"amount":7333.33,"is_estimated":true}],"usage":[],"total":{"amount":11933.33,"is_estimated":true}},{"costs":[{"amount":3666.67,"is_estimated":true},{"amount":360.00,"is_estimated":false}],"usage":[],"total":{"amount":4026.67,"is_estimated":true}},{"costs":[{"amount":240.00,"is_estimated":false}],"usage":[],"total":{"amount":240.00,"is_estimated":false}}]},"approvals":[null,null,null,null,{"by":"Ruth","amount":11933.33},null,null]},"journal":[{"at":"2027-01-07T21:15:39.078797Z","changes":[{"figure":["vans",{"value":{"money":500.00},"origin":"system"}]},{"figure":["castings",{"value":{"money":4000.00},"origin":"system"}]},{"figure":["area-maintenance",{"value":{"quantity":100.000000},"origin":"system"}]},{"figure":["area-machining",{"value":{"quantity":200.000000},"origin":"system"}]},{"figure":["jobs-machining",{"value":{"quantity":4.000000},"origin":"system"}]},{"figure":["jobs-pumps",{"value":{"quantity":1.000000},"origin":"system"}]},{"figure":["miles-valves",{"value":{"quantity":30.000000},"origin":"system"}]},{"figure":["miles-repairs",{"value":{"quantity":20.000000},"origin":"system"}]},{"posted":{"from":"vans","to":"transport","amount":500.00}},{"posted":{"from":"castings","to":"pumps","amount":4000.00}},{"posted":{"from":"transport","to":"valves","amount":300.00}},{"posted":{"from":"transport","to":"repairs","amount":200.00}}]},{"at":"2027-01-07T21:15:39.079456Z","changes":[{"figure":["fitters",{"value":{"money":2700.00},"origin":"system"}]},{"figure":["machinists",{"value":{"money":8000.00},"origin":"system"}]},{"figure":["hours-pumps",{"value":{"quantity":200.000000},"origin":"system"}]},{"figure":["hours-valves",{"value":{"quantity":100.000000},"origin":"system"}]},{"posted":{"from":"fitters","to":"maintenance","amount":2700.00}},{"posted":{"from":"machinists","to":"machining","amount":8000.00}}]},{"at":"2027-01-07T21:15:42.070953Z","changes":[{"figure":["gas",{"value":{"money":900.00},"origin":{"estimate":"Ruth"}}]},{"posted":{"from":"gas","to":"heating","amount":900.00}},{"posted":{"from":"heating","to":"maintenance","amount":300.00}},{"posted":{"from":"heating","to":"machining","amount":600.00}},{"posted":{"from":"maintenance","to":"machining","amount":2400.00}},{"posted":{"from":"maintenance","to":"pumps","amount":600.00}},{"posted":{"from":"machining","to":"pumps","amount":7333.33}},{"posted":{"from":"machining","to":"valves","amount":3666.67}}]},{"at":"2027-01-07T21:15:42.074227Z","changes":[{"approved":["pumps",{"by":"Ruth","amount":11933.33}]},{"approved":["repairs",{"by":"Ruth","amount":200.00}]}]},{"at":"2027-01-07T21:15:42.076003Z","changes":[{"figure":["vans",{"value":{"money":600.00},"origin":{"hand":"Tom"}}]},{"reversed":{"from":"vans","to":"transport","amount":500.00}},{"posted":{"from":"vans","to":"transport","amount":600.00}},{"reversed":{"from":"transport","to":"valves","amount":300.00}},{"posted":{"from":"transport","to":"valves","amount":360.00}},{"reversed":{"from":"transport","to":"repairs","amount":200.00}},{"posted":{"from":"transport","to":"repairs","amount":240.00}},{"withdrawn":["repairs",{"by":"Ruth","amount":200.00}]}]}]}