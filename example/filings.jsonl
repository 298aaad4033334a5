{"type":"amendment","id":"A1","sponsor":"Rossi","passage":2,"strike":"thirty","insert":"ten"}
{"type":"amendment","id":"A2","sponsor":"Conti","passage":2,"strike":"thirty days","insert":"ten days"}
{"type":"amendment","id":"A3","sponsor":"Greco","passage":2,"strike":"thirty","insert":"ninety"}
{"type":"amendment","id":"A4","sponsor":"Government","passage":2,"strike":"shall","insert":"may","before":"publish"}
{"type":"amendment","id":"A5","sponsor":"Greco","passage":2,"insert":"a","after":"answer a"}
{"type":"amendment","id":"A6","sponsor":"Bruno","passage":3,"strike":"2030","insert":"2035"}
{"type":"cutoff","passage":2}
{"type":"amendment","id":"A7","sponsor":"Greco","passage":2,"strike":"Minister","insert":"Board"}
