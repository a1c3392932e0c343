{"water":{"lamp":{"x":0,"y":0},"brightness":90,"pinches":[{"position":{"x":25.446555764563687,"y":396.3126470228635},"age":4.000000000000002}]},"swimmers":[{"globe":{"id":122,"stage":"swimmer","buds":{"growth":0,"moments":557,"light_total":50130,"food_total":2623},"size":{"growth":437534,"moments":651,"light_total":51554,"food_total":6291},"strength":{"growth":894492,"moments":272,"light_total":16751,"food_total":7057},"larder":639268,"eaten":1332887,"bulk":258328,"young":[{"id":419,"stage":"daughter","buds":{"growth":53730,"moments":651,"light_total":51554,"food_total":3705},"size":{"growth":296075,"moments":272,"light_total":16751,"food_total":5341},"strength":{"growth":0,"moments":0,"light_total":0,"food_total":0},"larder":36289,"eaten":72782,"bulk":122331,"young":[{"id":788,"stage":"granddaughter","buds":{"growth":98556,"moments":272,"light_total":16751,"food_total":3747},"size":{"growth":0,"moments":0,"light_total":0,"food_total":0},"strength":{"growth":0,"moments":0,"light_total":0,"food_total":0},"larder":2071,"eaten":3683,"bulk":0,"young":[]},{"id":789,"stage":"granddaughter","buds":{"growth":110424,"moments":272,"light_total":16751,"food_total":3747},"size":{"growth":0,"moments":0,"light_total":0,"food_total":0},"strength":{"growth":0,"moments":0,"light_total":0,"food_total":0},"larder":2071,"eaten":3683,"bulk":0,"young":[]},{"id":790,"stage":"granddaughter","buds":{"growth":91701,"moments":272,"light_total":16751,"food_total":3747},"size":{"growth":0,"moments":0,"light_total":0,"food_total":0},"strength":{"growth":0,"moments":0,"light_total":0,"food_total":0},"larder":2071,"eaten":3683,"bulk":0,"young":[]}]},{"id":420,"stage":"daughter","buds":{"growth":43581,"moments":651,"light_total":51554,"food_total":3705},"size":{"growth":350242,"moments":272,"light_total":16751,"food_total":5341},"strength":{"growth":0,"moments":0,"light_total":0,"food_total":0},"larder":36289,"eaten":72782,"bulk":122522,"young":[{"id":791,"stage":"granddaughter","buds":{"growth":103559,"moments":272,"light_total":16751,"food_total":3747},"size":{"growth":0,"moments":0,"light_total":0,"food_total":0},"strength":{"growth":0,"moments":0,"light_total":0,"food_total":0},"larder":2071,"eaten":3683,"bulk":0,"young":[]},{"id":792,"stage":"granddaughter","buds":{"growth":84831,"moments":272,"light_total":16751,"food_total":3747},"size":{"growth":0,"moments":0,"light_total":0,"food_total":0},"strength":{"growth":0,"moments":0,"light_total":0,"food_total":0},"larder":2071,"eaten":3683,"bulk":0,"young":[]},{"id":793,"stage":"granddaughter","buds":{"growth":96699,"moments":272,"light_total":16751,"food_total":3747},"size":{"growth":0,"moments":0,"light_total":0,"food_total":0},"strength":{"growth":0,"moments":0,"light_total":0,"food_total":0},"larder":2071,"eaten":3683,"bulk":0,"young":[]}]},{"id":421,"stage":"daughter","buds":{"growth":50148,"moments":651,"light_total":51554,"food_total":3705},"size":{"growth":305627,"moments":272,"light_total":16751,"food_total":5341},"strength":{"growth":0,"moments":0,"light_total":0,"food_total":0},"larder":36289,"eaten":72782,"bulk":122366,"young":[{"id":794,"stage":"granddaughter","buds":{"growth":108364,"moments":272,"light_total":16751,"food_total":3747},"size":{"growth":0,"moments":0,"light_total":0,"food_total":0},"strength":{"growth":0,"moments":0,"light_total":0,"food_total":0},"larder":2071,"eaten":3683,"bulk":0,"young":[]},{"id":795,"stage":"granddaughter","buds":{"growth":89841,"moments":272,"light_total":16751,"food_total":3747},"size":{"growth":0,"moments":0,"light_total":0,"food_total":0},"strength":{"growth":0,"moments":0,"light_total":0,"food_total":0},"larder":2071,"eaten":3683,"bulk":0,"young":[]},{"id":796,"stage":"granddaughter","buds":{"growth":101506,"moments":272,"light_total":16751,"food_total":3747},"size":{"growth":0,"moments":0,"light_total":0,"food_total":0},"strength":{"growth":0,"moments":0,"light_total":0,"food_total":0},"larder":2071,"eaten":3683,"bulk":0,"young":[]}]}]},"mother_id":6,"generation":4,"position":{"x":-72.62092355048867,"y":377.57418204885795},"heading":4.921235307312267,"roll":8.186499999999986,"age":27.200000000000117,"birth_radius":38.57420485246585}],"favorite_id":0,"next_id":1004,"seconds":173.9999999999944,"since_moment":0,"moments":1740}
