{"picture":"hummingbird","journal":[
  "transfer",
  {"cut":["small",true,{"x":547,"y":56}]},{"drag":{"x":520,"y":60}},{"drag":{"x":570,"y":40}},
  {"cut":["wide",true,{"x":93,"y":120}]},{"drag":{"x":40,"y":180}},{"drag":{"x":100,"y":240}},{"drag":{"x":150,"y":170}},
  {"cut":["veiner",true,{"x":147,"y":62}]},{"drag":{"x":147,"y":30}},
  {"cut":["sweep",false,{"x":-40,"y":590}]},{"drag":{"x":90,"y":560}},
  "pull","roll_all","pull","roll_all","pull","roll_all","pull",
  {"cut":["wide",true,{"x":300,"y":90}]},{"drag":{"x":200,"y":250}},{"drag":{"x":330,"y":440}},{"drag":{"x":540,"y":300}},
  {"cut":["small",false,{"x":340,"y":260}]},{"drag":{"x":380,"y":330}},
  {"roll":{"x":300,"y":300}},{"drag":{"x":500,"y":500}},{"load":"indigo"},{"load":"turquoise"},
  {"roll":{"x":480,"y":80}},{"drag":{"x":200,"y":380}},"pull",
  {"roll":{"x":120,"y":450}},{"drag":{"x":330,"y":120}},
  {"cut":["veiner",false,{"x":200,"y":200}]},{"drag":{"x":320,"y":290}}
]}
