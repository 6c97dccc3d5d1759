{"routes":{"long":[{"column":4,"row":12},{"column":5,"row":12},{"column":6,"row":12},{"column":6,"row":13},{"column":6,"row":14},{"column":7,"row":14},{"column":8,"row":14},{"column":9,"row":14},{"column":10,"row":14},{"column":11,"row":14},{"column":13,"row":14},{"column":14,"row":14},{"column":15,"row":14},{"column":16,"row":14},{"column":17,"row":14},{"column":17,"row":15},{"column":18,"row":15},{"column":18,"row":14},{"column":18,"row":13},{"column":17,"row":13},{"column":16,"row":13},{"column":16,"row":12},{"column":16,"row":11},{"column":15,"row":11},{"column":14,"row":11},{"column":13,"row":11},{"column":11,"row":11},{"column":10,"row":11},{"column":9,"row":11},{"column":8,"row":11},{"column":7,"row":11},{"column":6,"row":10},{"column":5,"row":9},{"column":5,"row":8},{"column":5,"row":7},{"column":5,"row":6},{"column":5,"row":5},{"column":6,"row":5},{"column":7,"row":5},{"column":8,"row":5},{"column":9,"row":5},{"column":10,"row":5},{"column":11,"row":5},{"column":13,"row":5},{"column":14,"row":5},{"column":15,"row":5},{"column":16,"row":5},{"column":16,"row":4},{"column":16,"row":3},{"column":16,"row":2},{"column":16,"row":1},{"column":17,"row":1},{"column":18,"row":1},{"column":19,"row":1},{"column":20,"row":1},{"column":21,"row":1},{"column":22,"row":1},{"column":22,"row":2},{"column":22,"row":3},{"column":21,"row":4},{"column":20,"row":5},{"column":20,"row":6},{"column":20,"row":7},{"column":20,"row":8},{"column":20,"row":9}],"short":[{"column":4,"row":3},{"column":5,"row":3},{"column":6,"row":3},{"column":7,"row":3},{"column":8,"row":3},{"column":9,"row":3},{"column":10,"row":3},{"column":11,"row":3},{"column":11,"row":2},{"column":13,"row":2},{"column":13,"row":3},{"column":13,"row":4},{"column":13,"row":5},{"column":14,"row":5},{"column":15,"row":5},{"column":15,"row":6},{"column":15,"row":7},{"column":15,"row":8},{"column":15,"row":9},{"column":15,"row":10},{"column":16,"row":10},{"column":17,"row":10},{"column":17,"row":9},{"column":17,"row":8},{"column":18,"row":7},{"column":19,"row":6},{"column":20,"row":6},{"column":20,"row":7},{"column":20,"row":8},{"column":20,"row":9}]},"widths":[14,15,16,17,18,19,20,21,22,23,24,14,15,16,17,18,19,20,21,22,23,24,14,15,16,17,18,19,20,21,22,23,24,14,15,16,17,18,19,20,21,22,23,24,14,15,16,17,18,19,20,21,22,23,24,14,15,16,17,18,19,20,21,22,23,24,14,15,16,17,18,19,20,21,22,23,24,14,15,16,17,18,19,20,21,22,23,24,14,15,16,17,18,19,20,21,22,23,24,14,15,16,17,18,19,20,21,22,23,24,14,15,16,17,18,19,20,21,22,23,24,14,15,16,17,18,19,20,21,22,23,24,14,15,16,17,18,19,20,21,22,23,24,14,15,16,17,18,19,20,21,22,23,24,14,15,16,17,18,19,20,21,22,23,24,14,15,16,17,18,19,20,21,22,23,24,14,15,16,17,18,19,20,21,22,23,24,14,15,16,17,18,19,20,21,22,23,24,14,15,16,17,18,19,20,21,22,23,24,14,15,16,17,18,19,20,21,22,23,24,14,15,16,17,18,19,20,21,22,23,24,14,15,16,17,18,19,20,21,22,23,24,14,15,16,17,18,19,20,21,22,23,24,14,15,16,17,18,19,20,21,22,23,24,14,15,16,17,18,19,20,21,22,23,24,14,15,16,17,18,19,20,21,22,23,24,14,15,16,17,18,19,20,21,22,23,24,14,15,16,17,18,19,20,21,22,23,24,14,15,16,17,18,19,20,21,22,23,24,14,15,16,17,18,19,20,21,22,23,24,14,15,16,17,18,19,20,21,22,23,24,14,15,16,17,18,19,20,21,22,23,24,14,15,16,17,18,19,20,21,22,23,24,14,15,16,17,18,19,20,21,22,23,24,14,15,16,17,18,19,20,21,22,23,24,14,15,16,17,18,19,20,21,22,23,24,14,15,16,17,18,19,20,21,22,23,24,14,15,16,17,18,19,20,21,22,23,24,14,15,16,17,18,19,20,21,22,23,24,14,15,16,17,18,19,20,21,22,23,24,14,15,16,17,18,19,20,21,22,23,24,14,15,16,17,18,19,20,21,22,23,24,14,15,16,17,18,19,20,21,22,23,24,14,15,16,17,18,19,20,21,22,23,24,14,15,16,17,18,19,20,21,22,23,24,14,15,16,17,18,19,20,21,22,23,24,14,15,16,17,18,19,20,21,22,23,24,14,15,16,17,18,19,20,21,22,23,24,14,15,16,17,18,19,20,21,22,23,24,14,15,16,17,18,19,20,21,22,23,24,14,15,16,17,18,19,20,21,22,23,24,14,15,16,17,18,19,20,21,22,23,24,14,15,16,17,18,19,20,21,22,23,24,14,15,16,17,18,19,20,21,22,23,24,14,15,16,17,18,19,20,21,22,23,24,14,15,16,17,18,19,20,21,22,23,24,14,15,16,17,18,19,20,21,22,23,24,14,15,16,17,18,19,20,21,22,23,24,14,15,16,17,18,19,20,21],"long_waves":{"entrants":32000,"list":[{"size":3400,"gun":44},{"size":3000,"gun":54},{"size":6400,"gun":33},{"size":6400,"gun":22},{"size":6400,"gun":11},{"size":6400,"gun":0}]},"short_waves":{"entrants":28000,"list":[{"size":4000,"gun":36},{"size":3000,"gun":46},{"size":7000,"gun":24},{"size":7000,"gun":12},{"size":7000,"gun":0}]},"is_seeded":false}
