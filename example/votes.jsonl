{"type":"vote","amendment":"A4","result":"rejected"}
{"type":"vote","amendment":"A1","result":"adopted"}
