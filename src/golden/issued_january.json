{"id":"0c15838b-d04a-4ddb-be35-9cfec78add96","period":"2027-01","month":{"ledger":{"layout":{"figures":[{"name":"gas","kind":"expense","system":"utility"},{"name":"vans","kind":"expense","system":"works"}],"centers":[{"name":"pumps","sources":[{"expense":0}],"shares":[]},{"name":"repairs","sources":[{"expense":1}],"shares":[]}]},"readings":[{"value":{"money":960.00},"origin":{"estimate":"Tom"}},{"value":{"money":480.00},"origin":{"hand":"Tom"}}],"accounts":[{"costs":[{"amount":960.00,"is_estimated":true}],"usage":[],"total":{"amount":960.00,"is_estimated":true}},{"costs":[{"amount":480.00,"is_estimated":false}],"usage":[],"total":{"amount":480.00,"is_estimated":false}}]},"approvals":[{"by":"Ruth","amount":960.00},{"by":"Ruth","amount":480.00}],"uncounted":{}},"journal":[{"at":"2027-01-08T04:18:35.449302Z","changes":[{"figure":["gas",{"value":{"money":900.00},"origin":{"estimate":"Ruth"}}]},{"posted":{"from":"gas","to":"pumps","amount":900.00}}]},{"at":"2027-01-08T04:18:35.449304Z","changes":[{"figure":["vans",{"value":{"money":500.00},"origin":{"estimate":"Ruth"}}]},{"posted":{"from":"vans","to":"repairs","amount":500.00}}]},{"at":"2027-01-08T04:18:35.452480Z","changes":[{"approved":["pumps",{"by":"Ruth","amount":900.00,"is_estimated":true}]},{"approved":["repairs",{"by":"Ruth","amount":500.00,"is_estimated":true}]}]},{"at":"2027-01-08T04:18:35.454538Z","changes":[{"issued":["2027-01","Ruth"]}]},{"at":"2027-01-08T04:18:35.455962Z","changes":[{"figure":["gas",{"value":{"money":960.00},"origin":{"estimate":"Tom"}}]},{"reversed":{"from":"gas","to":"pumps","amount":900.00}},{"posted":{"from":"gas","to":"pumps","amount":960.00}},{"withdrawn":["pumps",{"by":"Ruth","amount":900.00,"is_estimated":true}]}]},{"at":"2027-01-08T04:18:35.457446Z","changes":[{"figure":["vans",{"value":{"money":480.00},"origin":{"hand":"Tom"}}]},{"reversed":{"from":"vans","to":"repairs","amount":500.00}},{"posted":{"from":"vans","to":"repairs","amount":480.00}},{"withdrawn":["repairs",{"by":"Ruth","amount":500.00,"is_estimated":true}]}]},{"at":"2027-01-08T04:18:35.458864Z","changes":[{"approved":["pumps",{"by":"Ruth","amount":960.00,"is_estimated":true}]},{"approved":["repairs",{"by":"Ruth","amount":480.00,"is_estimated":false}]}]}],"issue":{"by":"Ruth","statement":"Cost statement for 2027-01: issued by Ruth\n\nProduct lines\n  pumps               900.00  *  approved by Ruth\n    gas               900.00  *\n  repairs             500.00  *  approved by Ruth\n    vans              500.00  *\n\nReconciliation\n  all product lines  1400.00  *\n  all expenses       1400.00  *\n\nEstimates to correct next month (* marks what rests on one)\n  gas   900.00  due from utility  approved by Ruth\n  vans  500.00  due from works    approved by Ruth\n","reported":[{"subject":{"period":"2027-01","line":"pumps"},"amount":{"cents":"90000","is_estimated":true}},{"subject":{"period":"2027-01","line":"repairs"},"amount":{"cents":"50000","is_estimated":true}}]}}