{"students":[
  {"name":"Ann","team":0,"work":{"digest":"0b4a82039ef0f6758ebe01370e28afd40c737a3bd15ba9bdc368ec08da60082d","extension":".py"},"has_dropped":false},
  {"name":"Bob","team":1,"work":{"digest":"cc42155088fca5730758db72b2a5bca33112a941dfaa2d43098ec422ce4ea213","extension":".py"},"has_dropped":false},
  {"name":"Cy","team":2,"work":{"digest":"0111afd387e1ad576083c5039aa542faa2ed4a53d3e128bd03de990f9ea4255f","extension":".py"},"has_dropped":false},
  {"name":"Dee","team":3,"work":{"digest":"a80ac71a28f94cd42123f2e97d4ef92ffbd48849a188edc27f06a04acc06dc8c","extension":".py"},"has_dropped":false}
],"draws":[
  {"reviewer":0,"author":3,"progress":"open"},
  {"reviewer":1,"author":2,"progress":{"returned":"0e4cefbd7fb954d0598aeedeff90deae3b512f123f6afb25ac7c65ca8ce45b8d"}}
],"seed":1}
