{"sand":{"heights":[
60,60,60,60,60,60,60,60,60,60,60,60,60,60,60,60,60,60,60,60,60,
60,60,60,60,60,60,60,60,60,60,60,60,60,60,60,60,60,60,60,60,60,
60,60,60,60,60,60,60,60,60,60,60,60,60,60,60,60,60,60,60,60,60,
60,60,60,60,60,60,60,60,60,60,60,60,60,60,60,60,60,60,60,60,60,
60,60,60,60,60,60,60,60,60,60,60,60,60,60,60,60,60,60,60,60,60,
60,60,60,60,60,60,60,60,60,60,60,60,60,60,60,60,60,60,60,60,60,
60,60,60,60,60,60,60,60,60,60,60,60,60,60,60,60,60,60,60,60,60,
60,60,60,60,60,60,60,60,60,60,60,60,60,60,60,110,128,110,60,60,60,
60,77,102,102,102,102,102,102,102,102,102,102,102,102,110,173,198,173,110,77,60,
60,102,132,132,132,132,132,132,132,132,132,132,132,132,132,198,228,198,132,102,60,
60,77,102,102,102,102,102,102,102,102,102,102,102,102,110,173,198,173,110,77,60
]},"flow":{"heading":3,"strength":"gentle"},"day":21,"eels":[
{"species":"spotted","site":{"column":2,"row":9},"trust":{"earned":100,"today":0},"meals":0,"mate":5,"last_brood":7},
{"species":"splendid","site":{"column":16,"row":3},"trust":{"earned":100,"today":0},"meals":0,"mate":4},
{"species":"spotted","site":{"column":14,"row":9},"trust":{"earned":100,"today":0},"meals":0},
{"species":"freckled","site":{"column":19,"row":8},"trust":{"earned":100,"today":0},"meals":0,"mate":6,"last_brood":10},
{"species":"splendid","site":{"column":14,"row":3},"trust":{"earned":100,"today":0},"meals":0,"mate":1},
{"species":"spotted","site":{"column":4,"row":9},"trust":{"earned":100,"today":0},"meals":0,"mate":0},
{"species":"freckled","site":{"column":15,"row":7},"trust":{"earned":100,"today":0},"meals":0,"mate":3},
{"species":"freckled","site":{"column":6,"row":6},"trust":{"earned":100,"today":0},"meals":0,"mate":12},
{"species":"spotted","site":{"column":17,"row":1},"trust":{"earned":100,"today":0},"meals":0,"mate":13,"last_brood":14},
{"species":"spotted","site":{"column":3,"row":4},"trust":{"earned":100,"today":0},"meals":0,"mate":19,"hatched":4},
{"species":"freckled","site":{"column":16,"row":9},"trust":{"earned":100,"today":0},"meals":0,"mate":15,"hatched":4,"last_brood":18},
{"species":"splendid","site":{"column":0,"row":7},"trust":{"earned":100,"today":0},"meals":0},
{"species":"freckled","site":{"column":5,"row":6},"trust":{"earned":100,"today":0},"meals":0,"mate":7},
{"species":"spotted","site":{"column":18,"row":1},"trust":{"earned":100,"today":0},"meals":0,"mate":8},
{"species":"spotted","site":{"column":0,"row":4},"trust":{"earned":100,"today":0},"meals":0,"hatched":7},
{"species":"freckled","site":{"column":17,"row":8},"trust":{"earned":100,"today":0},"meals":0,"mate":10,"hatched":7},
{"species":"splendid","site":{"column":9,"row":9},"trust":{"earned":100,"today":0},"meals":0},
{"species":"spotted","site":{"column":15,"row":0},"trust":{"earned":100,"today":0},"meals":0,"mate":25,"hatched":8},
{"species":"freckled","site":{"column":7,"row":9},"trust":{"earned":100,"today":0},"meals":0,"mate":20},
{"species":"spotted","site":{"column":2,"row":4},"trust":{"earned":100,"today":0},"meals":0,"mate":9},
{"species":"freckled","site":{"column":11,"row":9},"trust":{"earned":100,"today":0},"meals":0,"mate":18,"hatched":10},
{"species":"splendid","site":{"column":8,"row":4},"trust":{"earned":100,"today":0},"meals":0},
{"species":"spotted","site":{"column":20,"row":1},"trust":{"earned":100,"today":0},"meals":0,"hatched":11},
{"species":"freckled","site":{"column":10,"row":3},"trust":{"earned":100,"today":0},"meals":0,"mate":24},
{"species":"freckled","site":{"column":10,"row":2},"trust":{"earned":100,"today":0},"meals":0,"mate":23,"hatched":12},
{"species":"spotted","site":{"column":11,"row":0},"trust":{"earned":100,"today":0},"meals":0,"mate":17},
{"species":"splendid","site":{"column":13,"row":0},"trust":{"earned":100,"today":0},"meals":0,"mate":31},
{"species":"spotted","site":{"column":0,"row":10},"trust":{"earned":100,"today":0},"meals":0,"hatched":14},
{"species":"freckled","site":{"column":19,"row":0},"trust":{"earned":100,"today":0},"meals":0},
{"species":"freckled","site":{"column":6,"row":0},"trust":{"earned":100,"today":0},"meals":0,"mate":32,"hatched":15},
{"species":"spotted","site":{"column":1,"row":0},"trust":{"earned":100,"today":0},"meals":0},
{"species":"splendid","site":{"column":9,"row":0},"trust":{"earned":100,"today":0},"meals":0,"mate":26},
{"species":"freckled","site":{"column":5,"row":0},"trust":{"earned":100,"today":0},"meals":0,"mate":29},
{"species":"freckled","site":{"column":0,"row":2},"trust":{"earned":100,"today":0},"meals":0,"hatched":18},
{"species":"spotted","site":{"column":8,"row":2},"trust":{"earned":93,"today":0},"meals":0},
{"species":"splendid","site":{"column":4,"row":2},"trust":{"earned":78,"today":0},"meals":0}
]}
