{"picture":"maguey","journal":[
  "transfer",
  {"cut":["wide",true,{"x":161,"y":156}]},{"drag":{"x":120,"y":130}},{"drag":{"x":200,"y":140}},{"drag":{"x":130,"y":190}},
  {"cut":["small",true,{"x":480,"y":118}]},{"drag":{"x":420,"y":90}},{"drag":{"x":540,"y":80}},
  {"cut":["wide",true,{"x":473,"y":494}]},{"drag":{"x":448,"y":570}},{"drag":{"x":511,"y":570}},{"drag":{"x":473,"y":494}},
  {"cut":["veiner",false,{"x":300,"y":60}]},{"drag":{"x":340,"y":75}},{"drag":{"x":352,"y":140}},
  "roll_all","pull",
  {"cut":["wide",false,{"x":520,"y":180}]},{"drag":{"x":505,"y":240}},
  "roll_all","pull",
  {"roll":{"x":100,"y":20}},{"drag":{"x":100,"y":580}},{"drag":{"x":380,"y":420}},"pull",
  {"cut":["wide",true,{"x":540,"y":300}]},{"drag":{"x":300,"y":200}},{"drag":{"x":60,"y":290}},
  {"cut":["sweep",true,{"x":650,"y":140}]},{"drag":{"x":380,"y":30}},{"drag":{"x":300,"y":-120}},
  {"cut":["veiner",true,{"x":560,"y":530}]},{"drag":{"x":30,"y":470}},
  "roll_all","pull",
  {"cut":["small",false,{"x":560,"y":530}]},{"drag":{"x":590,"y":610}},
  "roll_all","pull",
  {"roll":{"x":500,"y":560}},{"drag":{"x":420,"y":100}},{"drag":{"x":-120,"y":300}},"pull"
]}
