[
  {"act":[0,{"bag":4}]},{"act":[0,{"swap":1}]},
  {"act":[1,{"bag":2}]},{"act":[3,"advance"]},
  {"act":[2,"advance"]},{"act":[1,{"bag":4}]},
  {"act":[4,{"swap":4}]},{"act":[2,{"swap":3}]},
  "wait",{"act":[4,"advance"]},
  {"act":[4,{"bag":2}]},{"act":[2,"advance"]},
  {"act":[2,{"bag":3}]},{"act":[2,"advance"]},
  {"act":[3,{"bag":4}]},{"act":[0,{"bag":3}]},
  {"act":[1,{"swap":2}]},{"act":[3,{"bag":2}]},
  {"act":[4,"advance"]},{"act":[2,"advance"]},
  {"act":[1,"advance"]},{"act":[1,"advance"]},
  {"act":[1,"advance"]},{"act":[3,{"swap":3}]},
  {"act":[4,"advance"]},{"act":[3,"advance"]},
  {"act":[2,"advance"]},{"act":[3,"advance"]},
  {"act":[0,{"swap":2}]},{"act":[0,"advance"]},
  "wait","wait"
]
