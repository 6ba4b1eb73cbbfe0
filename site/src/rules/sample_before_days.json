{"line":{"name":"Kirigawa Line","stations":[
{"name":"Minase","run":5,"stop":1,"can_pass":true},
{"name":"Tanoguchi","run":4,"stop":1,"can_pass":false},
{"name":"Sakurazaka","run":5,"stop":1,"can_pass":true},
{"name":"Nakahara","run":4,"stop":1,"can_pass":false},
{"name":"Kawabata","run":6,"stop":1,"can_pass":true},
{"name":"Sugisawa","run":5,"stop":1,"can_pass":false},
{"name":"Yunotaira","run":6,"stop":1,"can_pass":true},
{"name":"Takimi","run":5,"stop":1,"can_pass":false},
{"name":"Okukiri","run":6,"stop":1,"can_pass":true}],"turnaround":4},
"home_a":0,"home_b":8,"services":[
[101,{"car":"a","from":0,"to":8,"typed":[[0,353]]}],
[102,{"car":"b","from":8,"to":0,"typed":[[8,350]]}],
[103,{"car":"b","from":0,"to":8,"typed":[[0,451]]}],
[104,{"car":"a","from":8,"to":0,"typed":[[8,432]]}],
[105,{"car":"a","from":0,"to":8,"typed":[[0,560]]}],
[106,{"car":"b","from":8,"to":0,"typed":[[8,583]]}],
[107,{"car":"b","from":0,"to":8,"typed":[[0,725],[4,753]]}],
[108,{"car":"a","from":8,"to":0,"typed":[[8,727]]}],
[109,{"car":"a","from":0,"to":8,"typed":[[0,823]]}],
[110,{"car":"b","from":8,"to":0,"typed":[[8,820]]}],
[111,{"car":"b","from":0,"to":8,"typed":[[0,950]]}],
[112,{"car":"a","from":8,"to":0,"typed":[[8,923]]}],
[113,{"car":"a","from":0,"to":8,"typed":[[0,1085]]}],
[114,{"car":"b","from":8,"to":0,"typed":[[8,1078],[4,1108]]}],
[115,{"car":"b","from":0,"to":8,"typed":[[0,1233]]}],
[116,{"car":"a","from":8,"to":0,"typed":[[8,1230]]}]],"connections":[
[1,{"name":"First train to the city","kind":"to_mainline","from":8,"to":0,
  "time":407,"walk":3,"longest_wait":20}],
[2,{"name":"Morning express","kind":"to_mainline","from":8,"to":0,
  "time":489,"walk":3,"longest_wait":20}],
[3,{"name":"Valley pupils to school","kind":"to_school","from":8,"to":2,
  "time":495,"walk":12,"longest_wait":30}],
[4,{"name":"Town pupils to school","kind":"to_school","from":0,"to":2,
  "time":495,"walk":12,"longest_wait":30}],
[5,{"name":"Hot-spring visitors","kind":"from_mainline","from":0,"to":6,
  "time":551,"walk":3,"longest_wait":20}],
[6,{"name":"Midday rapid","kind":"to_mainline","from":8,"to":0,
  "time":782,"walk":3,"longest_wait":20}],
[7,{"name":"Valley pupils home","kind":"from_school","from":2,"to":8,
  "time":940,"walk":12,"longest_wait":30}],
[8,{"name":"Town pupils home","kind":"from_school","from":2,"to":0,
  "time":940,"walk":12,"longest_wait":30}],
[9,{"name":"Evening express","kind":"from_mainline","from":0,"to":8,
  "time":1077,"walk":3,"longest_wait":20}],
[10,{"name":"Last train from the city","kind":"from_mainline","from":0,"to":8,
  "time":1226,"walk":3,"longest_wait":20}]]}
