{"seed":7,"now":20880,"tank":{"scenery":["kelp","meadow","sand","reef","grotto"],"lamp_position":420,"brightness":90,"pump_side":"left","pump_power":80,"has_pufferfish":false},"wardrobe":{"pieces":[{"id":0,"origin":{"name":"Mabel","species":"lettuce","born":480,"founder":0,"generation":1},"place":{"hook":"left_brow"},"size":100,"molts_survived":4},{"id":1,"origin":{"name":"Otis","species":"fire","born":480,"founder":1,"generation":1},"place":{"gone":"left_on_shell"},"size":63,"molts_survived":1},{"id":2,"origin":{"name":"Mabel II","species":"lettuce","born":2160,"parent":0,"founder":0,"generation":2},"place":{"hook":"right_brow"},"size":100,"molts_survived":4},{"id":3,"origin":{"name":"Mabel III","species":"lettuce","born":3480,"parent":0,"founder":0,"generation":2},"place":{"hook":"left_shoulder"},"size":100,"molts_survived":4},{"id":4,"origin":{"name":"Mabel IV","species":"lettuce","born":5460,"parent":3,"founder":0,"generation":3},"place":{"hook":"right_shoulder"},"size":100,"molts_survived":3},{"id":5,"origin":{"name":"Mabel V","species":"lettuce","born":9000,"parent":2,"founder":0,"generation":3},"place":{"hook":"crown"},"size":100,"molts_survived":3},{"id":6,"origin":{"name":"Pearl","species":"dulse","born":10560,"founder":6,"generation":1},"place":{"gone":"withered"},"size":8,"molts_survived":0},{"id":7,"origin":{"name":"Mabel VI","species":"lettuce","born":11220,"parent":0,"founder":0,"generation":2},"place":{"hook":"left_knee"},"size":100,"molts_survived":2},{"id":8,"origin":{"name":"Mabel VII","species":"lettuce","born":14100,"parent":5,"founder":0,"generation":4},"place":{"gone":"left_on_shell"},"size":56,"molts_survived":0},{"id":9,"origin":{"name":"Mabel VIII","species":"lettuce","born":16140,"parent":0,"founder":0,"generation":2},"place":{"hook":"right_knee"},"size":68,"molts_survived":1},{"id":10,"origin":{"name":"Mabel IX","species":"lettuce","born":19620,"parent":7,"founder":0,"generation":3},"place":{"hook":"left_hip"},"size":29,"molts_survived":0},{"id":11,"origin":{"name":"Mabel X","species":"lettuce","born":19680,"parent":4,"founder":0,"generation":4},"place":{"hook":"right_hip"},"size":28,"molts_survived":0},{"id":12,"origin":{"name":"Hugo","species":"wrack","born":20880,"founder":12,"generation":1},"place":{"sand":1000},"size":30,"molts_survived":0},{"id":13,"origin":{"name":"Winnie","species":"lemon","born":20880,"founder":13,"generation":1},"place":{"sand":200},"size":30,"molts_survived":0}],"molts":4,"is_soft":false},"position":380,"activity":"resting","busy_until":18240,"next_molt":22140,"shell_position":295,"diary":[{"at":480,"news":"moved_in"},{"at":535,"news":{"settled":"meadow"}},{"at":2160,"news":{"budded":2}},{"at":3480,"news":{"budded":3}},{"at":4915,"news":"molted"},{"at":4975,"news":{"carried_over":0}},{"at":5010,"news":{"carried_over":3}},{"at":5045,"news":{"carried_over":2}},{"at":5080,"news":{"carried_over":1}},{"at":5115,"news":{"hardened":[4,0]}},{"at":5460,"news":{"budded":4}},{"at":9000,"news":{"budded":5}},{"at":9235,"news":"molted"},{"at":9295,"news":{"carried_over":0}},{"at":9330,"news":{"carried_over":2}},{"at":9365,"news":{"carried_over":3}},{"at":9400,"news":{"carried_over":4}},{"at":9435,"news":{"carried_over":5}},{"at":9470,"news":{"hardened":[5,1]}},{"at":10670,"news":{"fastened":[6,"right_knee"]}},{"at":11220,"news":{"budded":7}},{"at":12600,"news":{"withered":6}},{"at":13555,"news":"molted"},{"at":13615,"news":{"carried_over":0}},{"at":13650,"news":{"carried_over":2}},{"at":13685,"news":{"carried_over":3}},{"at":13720,"news":{"carried_over":4}},{"at":13755,"news":{"carried_over":5}},{"at":13790,"news":{"carried_over":7}},{"at":13825,"news":{"hardened":[6,0]}},{"at":14100,"news":{"budded":8}},{"at":16140,"news":{"budded":9}},{"at":17875,"news":"molted"},{"at":17935,"news":{"carried_over":0}},{"at":17970,"news":{"carried_over":2}},{"at":18005,"news":{"carried_over":3}},{"at":18040,"news":{"carried_over":4}},{"at":18075,"news":{"carried_over":5}},{"at":18110,"news":{"carried_over":7}},{"at":18145,"news":{"carried_over":9}},{"at":18180,"news":{"hardened":[7,1]}},{"at":19620,"news":{"budded":10}},{"at":19680,"news":{"budded":11}}],"album":{"molts":[{"number":1,"at":4915,"before":{"pieces":[{"id":0,"origin":{"name":"Mabel","species":"lettuce","born":480,"founder":0,"generation":1},"place":{"hook":"left_shoulder"},"size":100,"molts_survived":0},{"id":1,"origin":{"name":"Otis","species":"fire","born":480,"founder":1,"generation":1},"place":{"hook":"right_brow"},"size":11,"molts_survived":0},{"id":2,"origin":{"name":"Mabel II","species":"lettuce","born":2160,"parent":0,"founder":0,"generation":2},"place":{"hook":"left_hip"},"size":48,"molts_survived":0},{"id":3,"origin":{"name":"Mabel III","species":"lettuce","born":3480,"parent":0,"founder":0,"generation":2},"place":{"hook":"crown"},"size":66,"molts_survived":0}],"scenery":"meadow","is_soft":false},"after":{"pieces":[{"id":0,"origin":{"name":"Mabel","species":"lettuce","born":480,"founder":0,"generation":1},"place":{"hook":"left_brow"},"size":100,"molts_survived":1},{"id":1,"origin":{"name":"Otis","species":"fire","born":480,"founder":1,"generation":1},"place":{"hook":"left_hip"},"size":11,"molts_survived":1},{"id":2,"origin":{"name":"Mabel II","species":"lettuce","born":2160,"parent":0,"founder":0,"generation":2},"place":{"hook":"right_brow"},"size":48,"molts_survived":1},{"id":3,"origin":{"name":"Mabel III","species":"lettuce","born":3480,"parent":0,"founder":0,"generation":2},"place":{"hook":"left_shoulder"},"size":66,"molts_survived":1}],"scenery":"meadow","is_soft":true}},{"number":2,"at":9235,"before":{"pieces":[{"id":0,"origin":{"name":"Mabel","species":"lettuce","born":480,"founder":0,"generation":1},"place":{"hook":"left_brow"},"size":100,"molts_survived":1},{"id":1,"origin":{"name":"Otis","species":"fire","born":480,"founder":1,"generation":1},"place":{"hook":"left_hip"},"size":63,"molts_survived":1},{"id":2,"origin":{"name":"Mabel II","species":"lettuce","born":2160,"parent":0,"founder":0,"generation":2},"place":{"hook":"right_brow"},"size":100,"molts_survived":1},{"id":3,"origin":{"name":"Mabel III","species":"lettuce","born":3480,"parent":0,"founder":0,"generation":2},"place":{"hook":"left_shoulder"},"size":100,"molts_survived":1},{"id":4,"origin":{"name":"Mabel IV","species":"lettuce","born":5460,"parent":3,"founder":0,"generation":3},"place":{"hook":"crown"},"size":57,"molts_survived":0},{"id":5,"origin":{"name":"Mabel V","species":"lettuce","born":9000,"parent":2,"founder":0,"generation":3},"place":{"hook":"right_shoulder"},"size":24,"molts_survived":0}],"scenery":"meadow","is_soft":false},"after":{"pieces":[{"id":0,"origin":{"name":"Mabel","species":"lettuce","born":480,"founder":0,"generation":1},"place":{"hook":"left_brow"},"size":100,"molts_survived":2},{"id":2,"origin":{"name":"Mabel II","species":"lettuce","born":2160,"parent":0,"founder":0,"generation":2},"place":{"hook":"right_brow"},"size":100,"molts_survived":2},{"id":3,"origin":{"name":"Mabel III","species":"lettuce","born":3480,"parent":0,"founder":0,"generation":2},"place":{"hook":"left_shoulder"},"size":100,"molts_survived":2},{"id":4,"origin":{"name":"Mabel IV","species":"lettuce","born":5460,"parent":3,"founder":0,"generation":3},"place":{"hook":"right_shoulder"},"size":57,"molts_survived":1},{"id":5,"origin":{"name":"Mabel V","species":"lettuce","born":9000,"parent":2,"founder":0,"generation":3},"place":{"hook":"left_knee"},"size":24,"molts_survived":1}],"scenery":"meadow","is_soft":true}},{"number":3,"at":13555,"before":{"pieces":[{"id":0,"origin":{"name":"Mabel","species":"lettuce","born":480,"founder":0,"generation":1},"place":{"hook":"left_brow"},"size":100,"molts_survived":2},{"id":2,"origin":{"name":"Mabel II","species":"lettuce","born":2160,"parent":0,"founder":0,"generation":2},"place":{"hook":"right_brow"},"size":100,"molts_survived":2},{"id":3,"origin":{"name":"Mabel III","species":"lettuce","born":3480,"parent":0,"founder":0,"generation":2},"place":{"hook":"left_shoulder"},"size":100,"molts_survived":2},{"id":4,"origin":{"name":"Mabel IV","species":"lettuce","born":5460,"parent":3,"founder":0,"generation":3},"place":{"hook":"right_shoulder"},"size":100,"molts_survived":1},{"id":5,"origin":{"name":"Mabel V","species":"lettuce","born":9000,"parent":2,"founder":0,"generation":3},"place":{"hook":"left_knee"},"size":73,"molts_survived":1},{"id":7,"origin":{"name":"Mabel VI","species":"lettuce","born":11220,"parent":0,"founder":0,"generation":2},"place":{"hook":"crown"},"size":41,"molts_survived":0}],"scenery":"meadow","is_soft":false},"after":{"pieces":[{"id":0,"origin":{"name":"Mabel","species":"lettuce","born":480,"founder":0,"generation":1},"place":{"hook":"left_brow"},"size":100,"molts_survived":3},{"id":2,"origin":{"name":"Mabel II","species":"lettuce","born":2160,"parent":0,"founder":0,"generation":2},"place":{"hook":"right_brow"},"size":100,"molts_survived":3},{"id":3,"origin":{"name":"Mabel III","species":"lettuce","born":3480,"parent":0,"founder":0,"generation":2},"place":{"hook":"left_shoulder"},"size":100,"molts_survived":3},{"id":4,"origin":{"name":"Mabel IV","species":"lettuce","born":5460,"parent":3,"founder":0,"generation":3},"place":{"hook":"right_shoulder"},"size":100,"molts_survived":2},{"id":5,"origin":{"name":"Mabel V","species":"lettuce","born":9000,"parent":2,"founder":0,"generation":3},"place":{"hook":"left_knee"},"size":73,"molts_survived":2},{"id":7,"origin":{"name":"Mabel VI","species":"lettuce","born":11220,"parent":0,"founder":0,"generation":2},"place":{"hook":"right_knee"},"size":41,"molts_survived":1}],"scenery":"meadow","is_soft":true}},{"number":4,"at":17875,"before":{"pieces":[{"id":0,"origin":{"name":"Mabel","species":"lettuce","born":480,"founder":0,"generation":1},"place":{"hook":"left_brow"},"size":100,"molts_survived":3},{"id":2,"origin":{"name":"Mabel II","species":"lettuce","born":2160,"parent":0,"founder":0,"generation":2},"place":{"hook":"right_brow"},"size":100,"molts_survived":3},{"id":3,"origin":{"name":"Mabel III","species":"lettuce","born":3480,"parent":0,"founder":0,"generation":2},"place":{"hook":"left_shoulder"},"size":100,"molts_survived":3},{"id":4,"origin":{"name":"Mabel IV","species":"lettuce","born":5460,"parent":3,"founder":0,"generation":3},"place":{"hook":"right_shoulder"},"size":100,"molts_survived":2},{"id":5,"origin":{"name":"Mabel V","species":"lettuce","born":9000,"parent":2,"founder":0,"generation":3},"place":{"hook":"left_knee"},"size":100,"molts_survived":2},{"id":7,"origin":{"name":"Mabel VI","species":"lettuce","born":11220,"parent":0,"founder":0,"generation":2},"place":{"hook":"right_knee"},"size":88,"molts_survived":1},{"id":8,"origin":{"name":"Mabel VII","species":"lettuce","born":14100,"parent":5,"founder":0,"generation":4},"place":{"hook":"left_hip"},"size":56,"molts_survived":0},{"id":9,"origin":{"name":"Mabel VIII","species":"lettuce","born":16140,"parent":0,"founder":0,"generation":2},"place":{"hook":"crown"},"size":35,"molts_survived":0}],"scenery":"meadow","is_soft":false},"after":{"pieces":[{"id":0,"origin":{"name":"Mabel","species":"lettuce","born":480,"founder":0,"generation":1},"place":{"hook":"left_brow"},"size":100,"molts_survived":4},{"id":2,"origin":{"name":"Mabel II","species":"lettuce","born":2160,"parent":0,"founder":0,"generation":2},"place":{"hook":"right_brow"},"size":100,"molts_survived":4},{"id":3,"origin":{"name":"Mabel III","species":"lettuce","born":3480,"parent":0,"founder":0,"generation":2},"place":{"hook":"left_shoulder"},"size":100,"molts_survived":4},{"id":4,"origin":{"name":"Mabel IV","species":"lettuce","born":5460,"parent":3,"founder":0,"generation":3},"place":{"hook":"right_shoulder"},"size":100,"molts_survived":3},{"id":5,"origin":{"name":"Mabel V","species":"lettuce","born":9000,"parent":2,"founder":0,"generation":3},"place":{"hook":"crown"},"size":100,"molts_survived":3},{"id":7,"origin":{"name":"Mabel VI","species":"lettuce","born":11220,"parent":0,"founder":0,"generation":2},"place":{"hook":"left_knee"},"size":88,"molts_survived":2},{"id":9,"origin":{"name":"Mabel VIII","species":"lettuce","born":16140,"parent":0,"founder":0,"generation":2},"place":{"hook":"right_knee"},"size":35,"molts_survived":1}],"scenery":"meadow","is_soft":true}}],"awards":[{"rosette":"evergreen","at":6540,"look":{"pieces":[{"id":0,"origin":{"name":"Mabel","species":"lettuce","born":480,"founder":0,"generation":1},"place":{"hook":"left_brow"},"size":100,"molts_survived":1},{"id":1,"origin":{"name":"Otis","species":"fire","born":480,"founder":1,"generation":1},"place":{"hook":"left_hip"},"size":29,"molts_survived":1},{"id":2,"origin":{"name":"Mabel II","species":"lettuce","born":2160,"parent":0,"founder":0,"generation":2},"place":{"hook":"right_brow"},"size":100,"molts_survived":1},{"id":3,"origin":{"name":"Mabel III","species":"lettuce","born":3480,"parent":0,"founder":0,"generation":2},"place":{"hook":"left_shoulder"},"size":100,"molts_survived":1},{"id":4,"origin":{"name":"Mabel IV","species":"lettuce","born":5460,"parent":3,"founder":0,"generation":3},"place":{"hook":"crown"},"size":27,"molts_survived":0}],"scenery":"meadow","is_soft":false}},{"rosette":"heirloom","at":13825,"look":{"pieces":[{"id":0,"origin":{"name":"Mabel","species":"lettuce","born":480,"founder":0,"generation":1},"place":{"hook":"left_brow"},"size":100,"molts_survived":3},{"id":2,"origin":{"name":"Mabel II","species":"lettuce","born":2160,"parent":0,"founder":0,"generation":2},"place":{"hook":"right_brow"},"size":100,"molts_survived":3},{"id":3,"origin":{"name":"Mabel III","species":"lettuce","born":3480,"parent":0,"founder":0,"generation":2},"place":{"hook":"left_shoulder"},"size":100,"molts_survived":3},{"id":4,"origin":{"name":"Mabel IV","species":"lettuce","born":5460,"parent":3,"founder":0,"generation":3},"place":{"hook":"right_shoulder"},"size":100,"molts_survived":2},{"id":5,"origin":{"name":"Mabel V","species":"lettuce","born":9000,"parent":2,"founder":0,"generation":3},"place":{"hook":"left_knee"},"size":73,"molts_survived":2},{"id":7,"origin":{"name":"Mabel VI","species":"lettuce","born":11220,"parent":0,"founder":0,"generation":2},"place":{"hook":"right_knee"},"size":41,"molts_survived":1}],"scenery":"meadow","is_soft":false}},{"rosette":"dynasty","at":14100,"look":{"pieces":[{"id":0,"origin":{"name":"Mabel","species":"lettuce","born":480,"founder":0,"generation":1},"place":{"hook":"left_brow"},"size":100,"molts_survived":3},{"id":2,"origin":{"name":"Mabel II","species":"lettuce","born":2160,"parent":0,"founder":0,"generation":2},"place":{"hook":"right_brow"},"size":100,"molts_survived":3},{"id":3,"origin":{"name":"Mabel III","species":"lettuce","born":3480,"parent":0,"founder":0,"generation":2},"place":{"hook":"left_shoulder"},"size":100,"molts_survived":3},{"id":4,"origin":{"name":"Mabel IV","species":"lettuce","born":5460,"parent":3,"founder":0,"generation":3},"place":{"hook":"right_shoulder"},"size":100,"molts_survived":2},{"id":5,"origin":{"name":"Mabel V","species":"lettuce","born":9000,"parent":2,"founder":0,"generation":3},"place":{"hook":"left_knee"},"size":78,"molts_survived":2},{"id":7,"origin":{"name":"Mabel VI","species":"lettuce","born":11220,"parent":0,"founder":0,"generation":2},"place":{"hook":"right_knee"},"size":46,"molts_survived":1},{"id":8,"origin":{"name":"Mabel VII","species":"lettuce","born":14100,"parent":5,"founder":0,"generation":4},"place":{"hook":"left_hip"},"size":15,"molts_survived":0}],"scenery":"meadow","is_soft":false}},{"rosette":"fully_booked","at":19680,"look":{"pieces":[{"id":0,"origin":{"name":"Mabel","species":"lettuce","born":480,"founder":0,"generation":1},"place":{"hook":"left_brow"},"size":100,"molts_survived":4},{"id":2,"origin":{"name":"Mabel II","species":"lettuce","born":2160,"parent":0,"founder":0,"generation":2},"place":{"hook":"right_brow"},"size":100,"molts_survived":4},{"id":3,"origin":{"name":"Mabel III","species":"lettuce","born":3480,"parent":0,"founder":0,"generation":2},"place":{"hook":"left_shoulder"},"size":100,"molts_survived":4},{"id":4,"origin":{"name":"Mabel IV","species":"lettuce","born":5460,"parent":3,"founder":0,"generation":3},"place":{"hook":"right_shoulder"},"size":100,"molts_survived":3},{"id":5,"origin":{"name":"Mabel V","species":"lettuce","born":9000,"parent":2,"founder":0,"generation":3},"place":{"hook":"crown"},"size":100,"molts_survived":3},{"id":7,"origin":{"name":"Mabel VI","species":"lettuce","born":11220,"parent":0,"founder":0,"generation":2},"place":{"hook":"left_knee"},"size":100,"molts_survived":2},{"id":9,"origin":{"name":"Mabel VIII","species":"lettuce","born":16140,"parent":0,"founder":0,"generation":2},"place":{"hook":"right_knee"},"size":54,"molts_survived":1},{"id":10,"origin":{"name":"Mabel IX","species":"lettuce","born":19620,"parent":7,"founder":0,"generation":3},"place":{"hook":"left_hip"},"size":16,"molts_survived":0},{"id":11,"origin":{"name":"Mabel X","species":"lettuce","born":19680,"parent":4,"founder":0,"generation":4},"place":{"hook":"right_hip"},"size":15,"molts_survived":0}],"scenery":"meadow","is_soft":false}}]}}
