{"discussion":"tea","id":1,"state":"visible","author":"Ann","votes":12,"created":"2020-01-31T09:01:00Z","link":"/t/tea/1","text":"Green tea turns bitter if the water is boiling. Try 80 degrees."}
{"discussion":"tea","id":2,"parent":1,"state":"visible","author":"Bo","votes":9,"created":"2020-01-31T09:02:00Z","link":"/t/tea/2","text":"How do you get 80 degrees without a thermometer?"}
{"discussion":"tea","id":3,"parent":2,"state":"visible","author":"Ann","votes":7,"created":"2020-01-31T09:03:00Z","link":"/t/tea/3","text":"Boil it, then wait five minutes with the lid off."}
{"discussion":"tea","id":4,"parent":3,"state":"visible","author":"Bo","votes":2,"created":"2020-01-31T09:04:00Z","link":"/t/tea/4","text":"That worked, thank you!"}
{"discussion":"tea","id":5,"parent":2,"state":"visible","author":"Cy","votes":4,"created":"2020-01-31T09:05:00Z","link":"/t/tea/5","text":"Pour it into a cold cup first."}
{"discussion":"tea","id":6,"parent":2,"state":"hidden","author":"Dee","votes":-6,"created":"2020-01-31T09:06:00Z","link":"/t/tea/6","text":"Only an idiot needs a thermometer for tea."}
{"discussion":"tea","id":7,"parent":6,"state":"visible","author":"Eve","votes":1,"created":"2020-01-31T09:07:00Z","link":"/t/tea/7","text":"> Only an idiot needs a thermometer for tea.\n\nThere's no need for that. It was a fair question."}
{"discussion":"tea","id":8,"parent":7,"state":"visible","author":"Bo","votes":3,"created":"2020-01-31T09:08:00Z","link":"/t/tea/8","text":"Thanks, Eve."}
{"discussion":"tea","id":9,"parent":7,"state":"visible","author":"Cy","votes":0,"created":"2020-01-31T09:09:00Z","link":"/t/tea/9","text":"Agreed."}
{"discussion":"tea","id":10,"parent":1,"state":"visible","author":"Flo","votes":5,"created":"2020-01-31T09:10:00Z","link":"/t/tea/10","text":"The water itself matters more than its temperature."}
{"discussion":"tea","id":11,"parent":10,"state":"visible","author":"Gus","votes":3,"created":"2020-01-31T09:11:00Z","link":"/t/tea/11","text":"Ours is very hard. Does a filter help?"}
{"discussion":"tea","id":12,"parent":11,"state":"visible","author":"Flo","votes":3,"created":"2020-01-31T09:12:00Z","link":"/t/tea/12","text":"A jug filter is enough."}
{"discussion":"tea","id":13,"parent":12,"state":"visible","author":"Gus","votes":1,"created":"2020-01-31T09:13:00Z","link":"/t/tea/13","text":"Ordered one."}
{"discussion":"tea","id":14,"parent":10,"state":"visible","author":"Ann","votes":2,"created":"2020-01-31T09:14:00Z","link":"/t/tea/14","text":"Both matter."}
{"discussion":"tea","id":15,"parent":1,"state":"deleted","created":"2020-01-31T09:15:00Z","link":"/t/tea/15"}
{"discussion":"tea","id":16,"state":"visible","author":"Hal","votes":1,"created":"2020-01-31T09:16:00Z","link":"/t/tea/16","text":"I just drink coffee."}
