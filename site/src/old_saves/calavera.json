{"picture":"calavera","journal":[
  "transfer",
  {"cut":["wide",true,{"x":347,"y":420}]},{"drag":{"x":250,"y":330}},{"drag":{"x":230,"y":180}},{"drag":{"x":347,"y":100}},{"drag":{"x":470,"y":220}},{"drag":{"x":400,"y":400}},
  {"cut":["small",true,{"x":115,"y":400}]},{"drag":{"x":60,"y":310}},{"drag":{"x":100,"y":470}},
  {"load":"pink"},"roll_all","pull",{"load":"yellow"},"roll_all","pull","roll_all","pull","roll_all","pull",
  {"cut":["sweep",false,{"x":80,"y":214}]},{"drag":{"x":75,"y":170}},
  {"cut":["wide",true,{"x":300,"y":510}]},{"drag":{"x":40,"y":540}},
  {"roll":{"x":720,"y":0}},{"drag":{"x":0,"y":720}},"pull","roll_all","pull","roll_all","pull",
  {"cut":["small",true,{"x":411,"y":200}]},{"drag":{"x":460,"y":246}},{"drag":{"x":411,"y":295}},
  {"cut":["veiner",true,{"x":495,"y":430}]},{"drag":{"x":560,"y":500}},{"drag":{"x":495,"y":570}},
  "roll_all","pull","roll_all","pull",
  {"cut":["wide",true,{"x":150,"y":258}]},{"drag":{"x":200,"y":90}},{"drag":{"x":347,"y":40}},
  {"cut":["veiner",false,{"x":0,"y":0}]},{"drag":{"x":599,"y":599}},
  "roll_all","pull","roll_all","pull",{"roll":{"x":300,"y":720}},{"drag":{"x":300,"y":250}},"pull"
]}
