{"id":"609ccac1-0d43-4e6c-8e57-3bd6a9dd11f5","period":"2027-02","month":{"ledger":{"layout":{"figures":[{"name":"gas","kind":"expense","system":"utility"},{"name":"vans","kind":"expense","system":"works"}],"centers":[{"name":"pumps","sources":[{"expense":0}],"shares":[]},{"name":"repairs","sources":[{"expense":1}],"shares":[]}]},"readings":[{"value":{"money":900.00},"origin":{"estimate":"Ruth"}},{"value":{"money":500.00},"origin":{"estimate":"Ruth"}}],"accounts":[{"costs":[{"amount":900.00,"is_estimated":true}],"usage":[],"total":{"amount":900.00,"is_estimated":true}},{"costs":[{"amount":500.00,"is_estimated":true}],"usage":[],"total":{"amount":500.00,"is_estimated":true}}]},"approvals":[{"by":"Ruth","amount":900.00},{"by":"Ruth","amount":500.00}],"uncounted":{}},"journal":[{"at":"2027-01-08T04:18:35.662090Z","changes":[{"figure":["gas",{"value":{"money":900.00},"origin":{"estimate":"Ruth"}}]},{"posted":{"from":"gas","to":"pumps","amount":900.00}}]},{"at":"2027-01-08T04:18:35.662092Z","changes":[{"figure":["vans",{"value":{"money":500.00},"origin":{"estimate":"Ruth"}}]},{"posted":{"from":"vans","to":"repairs","amount":500.00}}]},{"at":"2027-01-08T04:18:35.665664Z","changes":[{"approved":["pumps",{"by":"Ruth","amount":900.00,"is_estimated":true}]},{"approved":["repairs",{"by":"Ruth","amount":500.00,"is_estimated":true}]}]}]}