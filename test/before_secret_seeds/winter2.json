{"winter":2,"districts":[{"district":1,"was_dzud":false,"hard_weeks":0,"grass_percent":96,"animals":102,"died":0,"weeks":[{"week":1,"weather":{"celsius":-15,"snow_cm":7,"has_ice_crust":false},"pasture":{"standing_kg":153600,"reachable_kg":6067,"eaten_kg":1020}},{"week":2,"weather":{"celsius":-14,"snow_cm":8,"has_ice_crust":false},"pasture":{"standing_kg":152580,"reachable_kg":6103,"eaten_kg":1020}},{"week":3,"weather":{"celsius":-20,"snow_cm":14,"has_ice_crust":false},"pasture":{"standing_kg":151560,"reachable_kg":4883,"eaten_kg":1020}},{"week":4,"weather":{"celsius":-23,"snow_cm":16,"has_ice_crust":false},"pasture":{"standing_kg":150540,"reachable_kg":4604,"eaten_kg":1020}},{"week":5,"weather":{"celsius":-19,"snow_cm":15,"has_ice_crust":false},"pasture":{"standing_kg":149520,"reachable_kg":5139,"eaten_kg":1020}},{"week":6,"weather":{"celsius":-22,"snow_cm":13,"has_ice_crust":false},"pasture":{"standing_kg":148500,"reachable_kg":6039,"eaten_kg":1020}},{"week":7,"weather":{"celsius":-20,"snow_cm":12,"has_ice_crust":false},"pasture":{"standing_kg":147480,"reachable_kg":6741,"eaten_kg":1020}},{"week":8,"weather":{"celsius":-20,"snow_cm":10,"has_ice_crust":false},"pasture":{"standing_kg":146460,"reachable_kg":7886,"eaten_kg":1020}},{"week":9,"weather":{"celsius":-23,"snow_cm":16,"has_ice_crust":false},"pasture":{"standing_kg":145440,"reachable_kg":6302,"eaten_kg":1020}},{"week":10,"weather":{"celsius":-28,"snow_cm":14,"has_ice_crust":false},"pasture":{"standing_kg":144420,"reachable_kg":7614,"eaten_kg":1224}},{"week":11,"weather":{"celsius":-19,"snow_cm":16,"has_ice_crust":false},"pasture":{"standing_kg":143196,"reachable_kg":7446,"eaten_kg":1020}},{"week":12,"weather":{"celsius":-18,"snow_cm":20,"has_ice_crust":false},"pasture":{"standing_kg":142176,"reachable_kg":6318,"eaten_kg":1020}},{"week":13,"weather":{"celsius":-19,"snow_cm":22,"has_ice_crust":false},"pasture":{"standing_kg":141156,"reachable_kg":5999,"eaten_kg":1020}},{"week":14,"weather":{"celsius":-14,"snow_cm":19,"has_ice_crust":false},"pasture":{"standing_kg":140136,"reachable_kg":8608,"eaten_kg":1020}},{"week":15,"weather":{"celsius":-6,"snow_cm":21,"has_ice_crust":false},"pasture":{"standing_kg":139116,"reachable_kg":8578,"eaten_kg":1020}},{"week":16,"weather":{"celsius":-13,"snow_cm":18,"has_ice_crust":false},"pasture":{"standing_kg":138096,"reachable_kg":12704,"eaten_kg":1020}},{"week":17,"weather":{"celsius":-9,"snow_cm":15,"has_ice_crust":false},"pasture":{"standing_kg":137076,"reachable_kg":18847,"eaten_kg":1020}},{"week":18,"weather":{"celsius":-4,"snow_cm":9,"has_ice_crust":false},"pasture":{"standing_kg":136056,"reachable_kg":33106,"eaten_kg":1020}},{"week":19,"weather":{"celsius":4,"snow_cm":9,"has_ice_crust":false},"pasture":{"standing_kg":135036,"reachable_kg":49288,"eaten_kg":1020}},{"week":20,"weather":{"celsius":3,"snow_cm":9,"has_ice_crust":false},"pasture":{"standing_kg":134016,"reachable_kg":97831,"eaten_kg":1020}}]},{"district":2,"was_dzud":false,"hard_weeks":1,"grass_percent":103,"animals":0,"died":0,"weeks":[{"week":1,"weather":{"celsius":-15,"snow_cm":4,"has_ice_crust":false},"pasture":{"standing_kg":164800,"reachable_kg":7251,"eaten_kg":0}},{"week":2,"weather":{"celsius":-18,"snow_cm":3,"has_ice_crust":false},"pasture":{"standing_kg":164800,"reachable_kg":7893,"eaten_kg":0}},{"week":3,"weather":{"celsius":-19,"snow_cm":5,"has_ice_crust":false},"pasture":{"standing_kg":164800,"reachable_kg":7782,"eaten_kg":0}},{"week":4,"weather":{"celsius":-18,"snow_cm":8,"has_ice_crust":true},"pasture":{"standing_kg":164800,"reachable_kg":3683,"eaten_kg":0}},{"week":5,"weather":{"celsius":-24,"snow_cm":11,"has_ice_crust":true},"pasture":{"standing_kg":164800,"reachable_kg":3399,"eaten_kg":0}},{"week":6,"weather":{"celsius":-23,"snow_cm":9,"has_ice_crust":true},"pasture":{"standing_kg":164800,"reachable_kg":3955,"eaten_kg":0}},{"week":7,"weather":{"celsius":-22,"snow_cm":14,"has_ice_crust":true},"pasture":{"standing_kg":164800,"reachable_kg":3413,"eaten_kg":0}},{"week":8,"weather":{"celsius":-30,"snow_cm":20,"has_ice_crust":false},"pasture":{"standing_kg":164800,"reachable_kg":5070,"eaten_kg":0}},{"week":9,"weather":{"celsius":-19,"snow_cm":17,"has_ice_crust":false},"pasture":{"standing_kg":164800,"reachable_kg":6729,"eaten_kg":0}},{"week":10,"weather":{"celsius":-26,"snow_cm":16,"has_ice_crust":false},"pasture":{"standing_kg":164800,"reachable_kg":7790,"eaten_kg":0}},{"week":11,"weather":{"celsius":-22,"snow_cm":14,"has_ice_crust":false},"pasture":{"standing_kg":164800,"reachable_kg":9558,"eaten_kg":0}},{"week":12,"weather":{"celsius":-19,"snow_cm":17,"has_ice_crust":false},"pasture":{"standing_kg":164800,"reachable_kg":8972,"eaten_kg":0}},{"week":13,"weather":{"celsius":-12,"snow_cm":14,"has_ice_crust":false},"pasture":{"standing_kg":164800,"reachable_kg":11948,"eaten_kg":0}},{"week":14,"weather":{"celsius":-9,"snow_cm":12,"has_ice_crust":false},"pasture":{"standing_kg":164800,"reachable_kg":15067,"eaten_kg":0}},{"week":15,"weather":{"celsius":-11,"snow_cm":17,"has_ice_crust":false},"pasture":{"standing_kg":164800,"reachable_kg":13458,"eaten_kg":0}},{"week":16,"weather":{"celsius":-6,"snow_cm":15,"has_ice_crust":false},"pasture":{"standing_kg":164800,"reachable_kg":18128,"eaten_kg":0}},{"week":17,"weather":{"celsius":-2,"snow_cm":14,"has_ice_crust":false},"pasture":{"standing_kg":164800,"reachable_kg":23896,"eaten_kg":0}},{"week":18,"weather":{"celsius":-5,"snow_cm":13,"has_ice_crust":false},"pasture":{"standing_kg":164800,"reachable_kg":33509,"eaten_kg":0}},{"week":19,"weather":{"celsius":4,"snow_cm":8,"has_ice_crust":false},"pasture":{"standing_kg":164800,"reachable_kg":62624,"eaten_kg":0}},{"week":20,"weather":{"celsius":4,"snow_cm":11,"has_ice_crust":false},"pasture":{"standing_kg":164800,"reachable_kg":110416,"eaten_kg":0}}]}],"forecasts":[]}