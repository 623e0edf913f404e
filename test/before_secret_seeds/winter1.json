{"winter":1,"districts":[{"district":1,"was_dzud":true,"hard_weeks":17,"grass_percent":95,"animals":400,"died":298,"weeks":[{"week":1,"weather":{"celsius":-21,"snow_cm":11,"has_ice_crust":false},"pasture":{"standing_kg":152000,"reachable_kg":5092,"eaten_kg":4000}},{"week":2,"weather":{"celsius":-19,"snow_cm":18,"has_ice_crust":false},"pasture":{"standing_kg":148000,"reachable_kg":3583,"eaten_kg":3582}},{"week":3,"weather":{"celsius":-17,"snow_cm":26,"has_ice_crust":false},"pasture":{"standing_kg":144418,"reachable_kg":1765,"eaten_kg":1764}},{"week":4,"weather":{"celsius":-20,"snow_cm":31,"has_ice_crust":false},"pasture":{"standing_kg":142654,"reachable_kg":587,"eaten_kg":586}},{"week":5,"weather":{"celsius":-26,"snow_cm":32,"has_ice_crust":false},"pasture":{"standing_kg":142068,"reachable_kg":355,"eaten_kg":354}},{"week":6,"weather":{"celsius":-24,"snow_cm":30,"has_ice_crust":false},"pasture":{"standing_kg":141714,"reachable_kg":944,"eaten_kg":944}},{"week":7,"weather":{"celsius":-26,"snow_cm":37,"has_ice_crust":false},"pasture":{"standing_kg":140770,"reachable_kg":0,"eaten_kg":0}},{"week":8,"weather":{"celsius":-27,"snow_cm":41,"has_ice_crust":false},"pasture":{"standing_kg":140770,"reachable_kg":0,"eaten_kg":0}},{"week":9,"weather":{"celsius":-21,"snow_cm":44,"has_ice_crust":false},"pasture":{"standing_kg":140770,"reachable_kg":0,"eaten_kg":0}},{"week":10,"weather":{"celsius":-20,"snow_cm":38,"has_ice_crust":false},"pasture":{"standing_kg":140770,"reachable_kg":0,"eaten_kg":0}},{"week":11,"weather":{"celsius":-25,"snow_cm":33,"has_ice_crust":false},"pasture":{"standing_kg":140770,"reachable_kg":140,"eaten_kg":140}},{"week":12,"weather":{"celsius":-19,"snow_cm":32,"has_ice_crust":false},"pasture":{"standing_kg":140630,"reachable_kg":625,"eaten_kg":624}},{"week":13,"weather":{"celsius":-22,"snow_cm":35,"has_ice_crust":false},"pasture":{"standing_kg":140006,"reachable_kg":0,"eaten_kg":0}},{"week":14,"weather":{"celsius":-17,"snow_cm":38,"has_ice_crust":false},"pasture":{"standing_kg":140006,"reachable_kg":0,"eaten_kg":0}},{"week":15,"weather":{"celsius":-11,"snow_cm":42,"has_ice_crust":false},"pasture":{"standing_kg":140006,"reachable_kg":0,"eaten_kg":0}},{"week":16,"weather":{"celsius":-7,"snow_cm":44,"has_ice_crust":false},"pasture":{"standing_kg":140006,"reachable_kg":0,"eaten_kg":0}},{"week":17,"weather":{"celsius":-6,"snow_cm":41,"has_ice_crust":false},"pasture":{"standing_kg":140006,"reachable_kg":0,"eaten_kg":0}},{"week":18,"weather":{"celsius":-5,"snow_cm":35,"has_ice_crust":false},"pasture":{"standing_kg":140006,"reachable_kg":0,"eaten_kg":0}},{"week":19,"weather":{"celsius":-6,"snow_cm":30,"has_ice_crust":false},"pasture":{"standing_kg":140006,"reachable_kg":7000,"eaten_kg":1280}},{"week":20,"weather":{"celsius":0,"snow_cm":21,"has_ice_crust":false},"pasture":{"standing_kg":138726,"reachable_kg":51328,"eaten_kg":1140}}]},{"district":2,"was_dzud":true,"hard_weeks":7,"grass_percent":92,"animals":0,"died":0,"weeks":[{"week":1,"weather":{"celsius":-20,"snow_cm":1,"has_ice_crust":false},"pasture":{"standing_kg":147200,"reachable_kg":7139,"eaten_kg":0}},{"week":2,"weather":{"celsius":-17,"snow_cm":5,"has_ice_crust":false},"pasture":{"standing_kg":147200,"reachable_kg":6585,"eaten_kg":0}},{"week":3,"weather":{"celsius":-26,"snow_cm":12,"has_ice_crust":false},"pasture":{"standing_kg":147200,"reachable_kg":5233,"eaten_kg":0}},{"week":4,"weather":{"celsius":-22,"snow_cm":10,"has_ice_crust":false},"pasture":{"standing_kg":147200,"reachable_kg":6061,"eaten_kg":0}},{"week":5,"weather":{"celsius":-22,"snow_cm":17,"has_ice_crust":true},"pasture":{"standing_kg":147200,"reachable_kg":2208,"eaten_kg":0}},{"week":6,"weather":{"celsius":-25,"snow_cm":14,"has_ice_crust":true},"pasture":{"standing_kg":147200,"reachable_kg":2845,"eaten_kg":0}},{"week":7,"weather":{"celsius":-27,"snow_cm":13,"has_ice_crust":true},"pasture":{"standing_kg":147200,"reachable_kg":3154,"eaten_kg":0}},{"week":8,"weather":{"celsius":-24,"snow_cm":12,"has_ice_crust":true},"pasture":{"standing_kg":147200,"reachable_kg":3623,"eaten_kg":0}},{"week":9,"weather":{"celsius":-30,"snow_cm":11,"has_ice_crust":false},"pasture":{"standing_kg":147200,"reachable_kg":8218,"eaten_kg":0}},{"week":10,"weather":{"celsius":-19,"snow_cm":11,"has_ice_crust":false},"pasture":{"standing_kg":147200,"reachable_kg":8965,"eaten_kg":0}},{"week":11,"weather":{"celsius":-17,"snow_cm":13,"has_ice_crust":false},"pasture":{"standing_kg":147200,"reachable_kg":8979,"eaten_kg":0}},{"week":12,"weather":{"celsius":-18,"snow_cm":18,"has_ice_crust":false},"pasture":{"standing_kg":147200,"reachable_kg":7523,"eaten_kg":0}},{"week":13,"weather":{"celsius":-14,"snow_cm":17,"has_ice_crust":false},"pasture":{"standing_kg":147200,"reachable_kg":9016,"eaten_kg":0}},{"week":14,"weather":{"celsius":-10,"snow_cm":18,"has_ice_crust":false},"pasture":{"standing_kg":147200,"reachable_kg":9673,"eaten_kg":0}},{"week":15,"weather":{"celsius":-12,"snow_cm":23,"has_ice_crust":false},"pasture":{"standing_kg":147200,"reachable_kg":7605,"eaten_kg":0}},{"week":16,"weather":{"celsius":-11,"snow_cm":30,"has_ice_crust":false},"pasture":{"standing_kg":147200,"reachable_kg":2944,"eaten_kg":0}},{"week":17,"weather":{"celsius":-10,"snow_cm":31,"has_ice_crust":false},"pasture":{"standing_kg":147200,"reachable_kg":2576,"eaten_kg":0}},{"week":18,"weather":{"celsius":-2,"snow_cm":22,"has_ice_crust":false},"pasture":{"standing_kg":147200,"reachable_kg":16682,"eaten_kg":0}},{"week":19,"weather":{"celsius":2,"snow_cm":11,"has_ice_crust":false},"pasture":{"standing_kg":147200,"reachable_kg":49312,"eaten_kg":0}},{"week":20,"weather":{"celsius":-1,"snow_cm":14,"has_ice_crust":false},"pasture":{"standing_kg":147200,"reachable_kg":85376,"eaten_kg":0}}]}],"forecasts":[]}