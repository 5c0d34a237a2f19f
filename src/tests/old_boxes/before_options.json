{"students":[
  {"name":"Ann","team":0,"has_dropped":false},
  {"name":"Bob","team":1,"work":{"digest":"0111afd387e1ad576083c5039aa542faa2ed4a53d3e128bd03de990f9ea4255f","extension":".py"},"has_dropped":false},
  {"name":"Cy","team":2,"work":{"digest":"a80ac71a28f94cd42123f2e97d4ef92ffbd48849a188edc27f06a04acc06dc8c","extension":".py"},"has_dropped":false},
  {"name":"Dee","team":3,"work":{"digest":"e1d57648f5d8862748ad33df19e6c6beaafb90977e85ea02967903699a649370","extension":".py"},"has_dropped":false},
  {"name":"Eve","team":4,"work":{"digest":"082411d66dca409ce8602f74bbed4bd25e4bcd6f8eced3234d048ee3af672ce5","extension":".py"},"has_dropped":false}
],"draws":[
  {"reviewer":1,"author":2,"progress":{"returned":"0e4cefbd7fb954d0598aeedeff90deae3b512f123f6afb25ac7c65ca8ce45b8d"}},
  {"reviewer":3,"author":2,"progress":{"returned":"5f02a276a715ee4c6200ee1dd1c202cfd9a4b8fc9d0f6da089cfef29fa2ae635"}},
  {"reviewer":1,"author":3,"progress":"open"}
],"seed":1}
