{"seed":7,"now":650,"tank":{"scenery":["kelp","meadow","sand","reef","grotto"],"lamp_position":420,"brightness":90,"pump_side":"left","pump_power":80,"has_pufferfish":false},"wardrobe":{"pieces":[{"id":0,"origin":{"name":"Mabel","species":"lettuce","born":480,"founder":0,"generation":1},"place":{"hook":"left_brow"},"size":55,"molts_survived":1},{"id":1,"origin":{"name":"Otis","species":"fire","born":480,"founder":1,"generation":1},"place":{"old_shell":"right_brow"},"size":45,"molts_survived":0},{"id":2,"origin":{"name":"Pearl","species":"kelp","born":650,"founder":2,"generation":1},"place":{"sand":300},"size":30,"molts_survived":0}],"molts":1,"is_soft":true},"position":480,"activity":"picking_over","busy_until":685,"next_molt":4860,"shell_position":295,"diary":[{"at":480,"news":"moved_in"},{"at":590,"news":"molted"},{"at":650,"news":{"carried_over":0}}],"album":{"molts":[{"number":1,"at":590,"before":{"pieces":[{"id":0,"origin":{"name":"Mabel","species":"lettuce","born":480,"founder":0,"generation":1},"place":{"hook":"left_shoulder"},"size":55,"molts_survived":0},{"id":1,"origin":{"name":"Otis","species":"fire","born":480,"founder":1,"generation":1},"place":{"hook":"right_brow"},"size":45,"molts_survived":0}],"scenery":"meadow","is_soft":false}}],"awards":[]}}
