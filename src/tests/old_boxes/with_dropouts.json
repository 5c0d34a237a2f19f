{"students":[
  {"name":"Ann","team":0,"work":{"digest":"0b4a82039ef0f6758ebe01370e28afd40c737a3bd15ba9bdc368ec08da60082d","extension":".py"},"has_dropped":false},
  {"name":"Bob","team":1,"work":{"digest":"cc42155088fca5730758db72b2a5bca33112a941dfaa2d43098ec422ce4ea213","extension":".py"},"has_dropped":false},
  {"name":"Cy","team":2,"work":{"digest":"0111afd387e1ad576083c5039aa542faa2ed4a53d3e128bd03de990f9ea4255f","extension":".py"},"has_dropped":false},
  {"name":"Dee","team":3,"work":{"digest":"a80ac71a28f94cd42123f2e97d4ef92ffbd48849a188edc27f06a04acc06dc8c","extension":".py"},"has_dropped":false},
  {"name":"Eve","team":4,"work":{"digest":"e1d57648f5d8862748ad33df19e6c6beaafb90977e85ea02967903699a649370","extension":".py"},"has_dropped":true},
  {"name":"Fay","team":5,"has_dropped":true}
],"draws":[
  {"reviewer":0,"author":1,"progress":{"returned":"0e4cefbd7fb954d0598aeedeff90deae3b512f123f6afb25ac7c65ca8ce45b8d"}},
  {"reviewer":0,"author":2,"progress":{"returned":"0e4cefbd7fb954d0598aeedeff90deae3b512f123f6afb25ac7c65ca8ce45b8d"}},
  {"reviewer":1,"author":0,"progress":{"returned":"0e4cefbd7fb954d0598aeedeff90deae3b512f123f6afb25ac7c65ca8ce45b8d"}},
  {"reviewer":2,"author":3,"progress":{"returned":"0e4cefbd7fb954d0598aeedeff90deae3b512f123f6afb25ac7c65ca8ce45b8d"}},
  {"reviewer":2,"author":4,"progress":{"returned":"0e4cefbd7fb954d0598aeedeff90deae3b512f123f6afb25ac7c65ca8ce45b8d"}},
  {"reviewer":3,"author":4,"progress":{"returned":"0e4cefbd7fb954d0598aeedeff90deae3b512f123f6afb25ac7c65ca8ce45b8d"}},
  {"reviewer":3,"author":2,"progress":{"returned":"0e4cefbd7fb954d0598aeedeff90deae3b512f123f6afb25ac7c65ca8ce45b8d"}},
  {"reviewer":4,"author":1,"progress":{"returned":"196a89418ad625e6af3ed29a66a4578c25673182fd2c1c35a84cd9e5e506ddc5"}},
  {"reviewer":4,"author":0,"progress":"canceled"},
  {"reviewer":1,"author":3,"progress":"open"}
],"seed":1}
