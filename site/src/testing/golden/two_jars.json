{"pond":{"water":{"lamp":{"x":0,"y":0},"brightness":90,"pinches":[]},"swimmers":[{"globe":{"id":31,"stage":"swimmer","buds":{"growth":2100000,"moments":0,"light_total":0,"food_total":0},"size":{"growth":1050000,"moments":0,"light_total":0,"food_total":0},"strength":{"growth":392360,"moments":120,"light_total":8245,"food_total":5263},"larder":218336,"eaten":643130,"bulk":0,"young":[{"id":32,"stage":"daughter","buds":{"growth":2100000,"moments":0,"light_total":0,"food_total":0},"size":{"growth":220037,"moments":120,"light_total":8245,"food_total":4039},"strength":{"growth":0,"moments":0,"light_total":0,"food_total":0},"larder":13147,"eaten":34810,"bulk":74600,"young":[{"id":39,"stage":"granddaughter","buds":{"growth":82855,"moments":120,"light_total":8245,"food_total":3238},"size":{"growth":0,"moments":0,"light_total":0,"food_total":0},"strength":{"growth":0,"moments":0,"light_total":0,"food_total":0},"larder":808,"eaten":1997,"bulk":0,"young":[]},{"id":40,"stage":"granddaughter","buds":{"growth":92549,"moments":120,"light_total":8245,"food_total":3238},"size":{"growth":0,"moments":0,"light_total":0,"food_total":0},"strength":{"growth":0,"moments":0,"light_total":0,"food_total":0},"larder":808,"eaten":1997,"bulk":0,"young":[]},{"id":41,"stage":"granddaughter","buds":{"growth":77241,"moments":120,"light_total":8245,"food_total":3238},"size":{"growth":0,"moments":0,"light_total":0,"food_total":0},"strength":{"growth":0,"moments":0,"light_total":0,"food_total":0},"larder":808,"eaten":1997,"bulk":0,"young":[]},{"id":42,"stage":"granddaughter","buds":{"growth":86880,"moments":120,"light_total":8245,"food_total":3238},"size":{"growth":0,"moments":0,"light_total":0,"food_total":0},"strength":{"growth":0,"moments":0,"light_total":0,"food_total":0},"larder":808,"eaten":1997,"bulk":0,"young":[]},{"id":43,"stage":"granddaughter","buds":{"growth":71574,"moments":120,"light_total":8245,"food_total":3238},"size":{"growth":0,"moments":0,"light_total":0,"food_total":0},"strength":{"growth":0,"moments":0,"light_total":0,"food_total":0},"larder":808,"eaten":1997,"bulk":0,"young":[]},{"id":44,"stage":"granddaughter","buds":{"growth":81260,"moments":120,"light_total":8245,"food_total":3238},"size":{"growth":0,"moments":0,"light_total":0,"food_total":0},"strength":{"growth":0,"moments":0,"light_total":0,"food_total":0},"larder":808,"eaten":1997,"bulk":0,"young":[]},{"id":45,"stage":"granddaughter","buds":{"growth":90912,"moments":120,"light_total":8245,"food_total":3238},"size":{"growth":0,"moments":0,"light_total":0,"food_total":0},"strength":{"growth":0,"moments":0,"light_total":0,"food_total":0},"larder":808,"eaten":1997,"bulk":0,"young":[]}]},{"id":33,"stage":"daughter","buds":{"growth":2100000,"moments":0,"light_total":0,"food_total":0},"size":{"growth":263538,"moments":120,"light_total":8245,"food_total":4039},"strength":{"growth":0,"moments":0,"light_total":0,"food_total":0},"larder":13147,"eaten":34810,"bulk":74682,"young":[{"id":46,"stage":"granddaughter","buds":{"growth":75599,"moments":120,"light_total":8245,"food_total":3238},"size":{"growth":0,"moments":0,"light_total":0,"food_total":0},"strength":{"growth":0,"moments":0,"light_total":0,"food_total":0},"larder":808,"eaten":1997,"bulk":0,"young":[]},{"id":47,"stage":"granddaughter","buds":{"growth":85290,"moments":120,"light_total":8245,"food_total":3238},"size":{"growth":0,"moments":0,"light_total":0,"food_total":0},"strength":{"growth":0,"moments":0,"light_total":0,"food_total":0},"larder":808,"eaten":1997,"bulk":0,"young":[]},{"id":48,"stage":"granddaughter","buds":{"growth":69973,"moments":120,"light_total":8245,"food_total":3238},"size":{"growth":0,"moments":0,"light_total":0,"food_total":0},"strength":{"growth":0,"moments":0,"light_total":0,"food_total":0},"larder":808,"eaten":1997,"bulk":0,"young":[]},{"id":49,"stage":"granddaughter","buds":{"growth":79625,"moments":120,"light_total":8245,"food_total":3238},"size":{"growth":0,"moments":0,"light_total":0,"food_total":0},"strength":{"growth":0,"moments":0,"light_total":0,"food_total":0},"larder":808,"eaten":1997,"bulk":0,"young":[]},{"id":50,"stage":"granddaughter","buds":{"growth":89311,"moments":120,"light_total":8245,"food_total":3238},"size":{"growth":0,"moments":0,"light_total":0,"food_total":0},"strength":{"growth":0,"moments":0,"light_total":0,"food_total":0},"larder":808,"eaten":1997,"bulk":0,"young":[]},{"id":51,"stage":"granddaughter","buds":{"growth":74015,"moments":120,"light_total":8245,"food_total":3238},"size":{"growth":0,"moments":0,"light_total":0,"food_total":0},"strength":{"growth":0,"moments":0,"light_total":0,"food_total":0},"larder":808,"eaten":1997,"bulk":0,"young":[]},{"id":52,"stage":"granddaughter","buds":{"growth":83654,"moments":120,"light_total":8245,"food_total":3238},"size":{"growth":0,"moments":0,"light_total":0,"food_total":0},"strength":{"growth":0,"moments":0,"light_total":0,"food_total":0},"larder":808,"eaten":1997,"bulk":0,"young":[]}]},{"id":34,"stage":"daughter","buds":{"growth":2100000,"moments":0,"light_total":0,"food_total":0},"size":{"growth":227724,"moments":120,"light_total":8245,"food_total":4039},"strength":{"growth":0,"moments":0,"light_total":0,"food_total":0},"larder":13147,"eaten":34810,"bulk":74613,"young":[{"id":53,"stage":"granddaughter","buds":{"growth":68395,"moments":120,"light_total":8245,"food_total":3238},"size":{"growth":0,"moments":0,"light_total":0,"food_total":0},"strength":{"growth":0,"moments":0,"light_total":0,"food_total":0},"larder":808,"eaten":1997,"bulk":0,"young":[]},{"id":54,"stage":"granddaughter","buds":{"growth":78030,"moments":120,"light_total":8245,"food_total":3238},"size":{"growth":0,"moments":0,"light_total":0,"food_total":0},"strength":{"growth":0,"moments":0,"light_total":0,"food_total":0},"larder":808,"eaten":1997,"bulk":0,"young":[]},{"id":55,"stage":"granddaughter","buds":{"growth":87673,"moments":120,"light_total":8245,"food_total":3238},"size":{"growth":0,"moments":0,"light_total":0,"food_total":0},"strength":{"growth":0,"moments":0,"light_total":0,"food_total":0},"larder":808,"eaten":1997,"bulk":0,"young":[]},{"id":56,"stage":"granddaughter","buds":{"growth":72430,"moments":120,"light_total":8245,"food_total":3238},"size":{"growth":0,"moments":0,"light_total":0,"food_total":0},"strength":{"growth":0,"moments":0,"light_total":0,"food_total":0},"larder":808,"eaten":1997,"bulk":0,"young":[]},{"id":57,"stage":"granddaughter","buds":{"growth":82058,"moments":120,"light_total":8245,"food_total":3238},"size":{"growth":0,"moments":0,"light_total":0,"food_total":0},"strength":{"growth":0,"moments":0,"light_total":0,"food_total":0},"larder":808,"eaten":1997,"bulk":0,"young":[]},{"id":58,"stage":"granddaughter","buds":{"growth":91698,"moments":120,"light_total":8245,"food_total":3238},"size":{"growth":0,"moments":0,"light_total":0,"food_total":0},"strength":{"growth":0,"moments":0,"light_total":0,"food_total":0},"larder":808,"eaten":1997,"bulk":0,"young":[]},{"id":59,"stage":"granddaughter","buds":{"growth":76450,"moments":120,"light_total":8245,"food_total":3238},"size":{"growth":0,"moments":0,"light_total":0,"food_total":0},"strength":{"growth":0,"moments":0,"light_total":0,"food_total":0},"larder":808,"eaten":1997,"bulk":0,"young":[]}]},{"id":35,"stage":"daughter","buds":{"growth":2100000,"moments":0,"light_total":0,"food_total":0},"size":{"growth":271223,"moments":120,"light_total":8245,"food_total":4039},"strength":{"growth":0,"moments":0,"light_total":0,"food_total":0},"larder":13147,"eaten":34810,"bulk":74697,"young":[{"id":60,"stage":"granddaughter","buds":{"growth":86072,"moments":120,"light_total":8245,"food_total":3238},"size":{"growth":0,"moments":0,"light_total":0,"food_total":0},"strength":{"growth":0,"moments":0,"light_total":0,"food_total":0},"larder":808,"eaten":1997,"bulk":0,"young":[]},{"id":61,"stage":"granddaughter","buds":{"growth":70781,"moments":120,"light_total":8245,"food_total":3238},"size":{"growth":0,"moments":0,"light_total":0,"food_total":0},"strength":{"growth":0,"moments":0,"light_total":0,"food_total":0},"larder":808,"eaten":1997,"bulk":0,"young":[]},{"id":62,"stage":"granddaughter","buds":{"growth":80495,"moments":120,"light_total":8245,"food_total":3238},"size":{"growth":0,"moments":0,"light_total":0,"food_total":0},"strength":{"growth":0,"moments":0,"light_total":0,"food_total":0},"larder":808,"eaten":1997,"bulk":0,"young":[]},{"id":63,"stage":"granddaughter","buds":{"growth":90114,"moments":120,"light_total":8245,"food_total":3238},"size":{"growth":0,"moments":0,"light_total":0,"food_total":0},"strength":{"growth":0,"moments":0,"light_total":0,"food_total":0},"larder":808,"eaten":1997,"bulk":0,"young":[]},{"id":64,"stage":"granddaughter","buds":{"growth":74813,"moments":120,"light_total":8245,"food_total":3238},"size":{"growth":0,"moments":0,"light_total":0,"food_total":0},"strength":{"growth":0,"moments":0,"light_total":0,"food_total":0},"larder":808,"eaten":1997,"bulk":0,"young":[]},{"id":65,"stage":"granddaughter","buds":{"growth":84494,"moments":120,"light_total":8245,"food_total":3238},"size":{"growth":0,"moments":0,"light_total":0,"food_total":0},"strength":{"growth":0,"moments":0,"light_total":0,"food_total":0},"larder":808,"eaten":1997,"bulk":0,"young":[]},{"id":66,"stage":"granddaughter","buds":{"growth":69191,"moments":120,"light_total":8245,"food_total":3238},"size":{"growth":0,"moments":0,"light_total":0,"food_total":0},"strength":{"growth":0,"moments":0,"light_total":0,"food_total":0},"larder":808,"eaten":1997,"bulk":0,"young":[]}]},{"id":36,"stage":"daughter","buds":{"growth":2100000,"moments":0,"light_total":0,"food_total":0},"size":{"growth":235412,"moments":120,"light_total":8245,"food_total":4039},"strength":{"growth":0,"moments":0,"light_total":0,"food_total":0},"larder":13147,"eaten":34810,"bulk":74625,"young":[{"id":67,"stage":"granddaughter","buds":{"growth":78831,"moments":120,"light_total":8245,"food_total":3238},"size":{"growth":0,"moments":0,"light_total":0,"food_total":0},"strength":{"growth":0,"moments":0,"light_total":0,"food_total":0},"larder":808,"eaten":1997,"bulk":0,"young":[]},{"id":68,"stage":"granddaughter","buds":{"growth":88529,"moments":120,"light_total":8245,"food_total":3238},"size":{"growth":0,"moments":0,"light_total":0,"food_total":0},"strength":{"growth":0,"moments":0,"light_total":0,"food_total":0},"larder":808,"eaten":1997,"bulk":0,"young":[]},{"id":69,"stage":"granddaughter","buds":{"growth":73212,"moments":120,"light_total":8245,"food_total":3238},"size":{"growth":0,"moments":0,"light_total":0,"food_total":0},"strength":{"growth":0,"moments":0,"light_total":0,"food_total":0},"larder":808,"eaten":1997,"bulk":0,"young":[]},{"id":70,"stage":"granddaughter","buds":{"growth":82855,"moments":120,"light_total":8245,"food_total":3238},"size":{"growth":0,"moments":0,"light_total":0,"food_total":0},"strength":{"growth":0,"moments":0,"light_total":0,"food_total":0},"larder":808,"eaten":1997,"bulk":0,"young":[]},{"id":71,"stage":"granddaughter","buds":{"growth":92549,"moments":120,"light_total":8245,"food_total":3238},"size":{"growth":0,"moments":0,"light_total":0,"food_total":0},"strength":{"growth":0,"moments":0,"light_total":0,"food_total":0},"larder":808,"eaten":1997,"bulk":0,"young":[]},{"id":72,"stage":"granddaughter","buds":{"growth":77241,"moments":120,"light_total":8245,"food_total":3238},"size":{"growth":0,"moments":0,"light_total":0,"food_total":0},"strength":{"growth":0,"moments":0,"light_total":0,"food_total":0},"larder":808,"eaten":1997,"bulk":0,"young":[]},{"id":73,"stage":"granddaughter","buds":{"growth":86880,"moments":120,"light_total":8245,"food_total":3238},"size":{"growth":0,"moments":0,"light_total":0,"food_total":0},"strength":{"growth":0,"moments":0,"light_total":0,"food_total":0},"larder":808,"eaten":1997,"bulk":0,"young":[]}]},{"id":37,"stage":"daughter","buds":{"growth":2100000,"moments":0,"light_total":0,"food_total":0},"size":{"growth":278910,"moments":120,"light_total":8245,"food_total":4039},"strength":{"growth":0,"moments":0,"light_total":0,"food_total":0},"larder":13147,"eaten":34810,"bulk":74714,"young":[{"id":74,"stage":"granddaughter","buds":{"growth":71574,"moments":120,"light_total":8245,"food_total":3238},"size":{"growth":0,"moments":0,"light_total":0,"food_total":0},"strength":{"growth":0,"moments":0,"light_total":0,"food_total":0},"larder":808,"eaten":1997,"bulk":0,"young":[]},{"id":75,"stage":"granddaughter","buds":{"growth":81260,"moments":120,"light_total":8245,"food_total":3238},"size":{"growth":0,"moments":0,"light_total":0,"food_total":0},"strength":{"growth":0,"moments":0,"light_total":0,"food_total":0},"larder":808,"eaten":1997,"bulk":0,"young":[]},{"id":76,"stage":"granddaughter","buds":{"growth":90912,"moments":120,"light_total":8245,"food_total":3238},"size":{"growth":0,"moments":0,"light_total":0,"food_total":0},"strength":{"growth":0,"moments":0,"light_total":0,"food_total":0},"larder":808,"eaten":1997,"bulk":0,"young":[]},{"id":77,"stage":"granddaughter","buds":{"growth":75599,"moments":120,"light_total":8245,"food_total":3238},"size":{"growth":0,"moments":0,"light_total":0,"food_total":0},"strength":{"growth":0,"moments":0,"light_total":0,"food_total":0},"larder":808,"eaten":1997,"bulk":0,"young":[]},{"id":78,"stage":"granddaughter","buds":{"growth":85290,"moments":120,"light_total":8245,"food_total":3238},"size":{"growth":0,"moments":0,"light_total":0,"food_total":0},"strength":{"growth":0,"moments":0,"light_total":0,"food_total":0},"larder":808,"eaten":1997,"bulk":0,"young":[]},{"id":79,"stage":"granddaughter","buds":{"growth":69973,"moments":120,"light_total":8245,"food_total":3238},"size":{"growth":0,"moments":0,"light_total":0,"food_total":0},"strength":{"growth":0,"moments":0,"light_total":0,"food_total":0},"larder":808,"eaten":1997,"bulk":0,"young":[]},{"id":80,"stage":"granddaughter","buds":{"growth":79625,"moments":120,"light_total":8245,"food_total":3238},"size":{"growth":0,"moments":0,"light_total":0,"food_total":0},"strength":{"growth":0,"moments":0,"light_total":0,"food_total":0},"larder":808,"eaten":1997,"bulk":0,"young":[]}]},{"id":38,"stage":"daughter","buds":{"growth":2100000,"moments":0,"light_total":0,"food_total":0},"size":{"growth":243101,"moments":120,"light_total":8245,"food_total":4039},"strength":{"growth":0,"moments":0,"light_total":0,"food_total":0},"larder":13147,"eaten":34810,"bulk":74640,"young":[{"id":81,"stage":"granddaughter","buds":{"growth":89311,"moments":120,"light_total":8245,"food_total":3238},"size":{"growth":0,"moments":0,"light_total":0,"food_total":0},"strength":{"growth":0,"moments":0,"light_total":0,"food_total":0},"larder":808,"eaten":1997,"bulk":0,"young":[]},{"id":82,"stage":"granddaughter","buds":{"growth":74015,"moments":120,"light_total":8245,"food_total":3238},"size":{"growth":0,"moments":0,"light_total":0,"food_total":0},"strength":{"growth":0,"moments":0,"light_total":0,"food_total":0},"larder":808,"eaten":1997,"bulk":0,"young":[]},{"id":83,"stage":"granddaughter","buds":{"growth":83654,"moments":120,"light_total":8245,"food_total":3238},"size":{"growth":0,"moments":0,"light_total":0,"food_total":0},"strength":{"growth":0,"moments":0,"light_total":0,"food_total":0},"larder":808,"eaten":1997,"bulk":0,"young":[]},{"id":84,"stage":"granddaughter","buds":{"growth":68395,"moments":120,"light_total":8245,"food_total":3238},"size":{"growth":0,"moments":0,"light_total":0,"food_total":0},"strength":{"growth":0,"moments":0,"light_total":0,"food_total":0},"larder":808,"eaten":1997,"bulk":0,"young":[]},{"id":85,"stage":"granddaughter","buds":{"growth":78030,"moments":120,"light_total":8245,"food_total":3238},"size":{"growth":0,"moments":0,"light_total":0,"food_total":0},"strength":{"growth":0,"moments":0,"light_total":0,"food_total":0},"larder":808,"eaten":1997,"bulk":0,"young":[]},{"id":86,"stage":"granddaughter","buds":{"growth":87673,"moments":120,"light_total":8245,"food_total":3238},"size":{"growth":0,"moments":0,"light_total":0,"food_total":0},"strength":{"growth":0,"moments":0,"light_total":0,"food_total":0},"larder":808,"eaten":1997,"bulk":0,"young":[]},{"id":87,"stage":"granddaughter","buds":{"growth":72430,"moments":120,"light_total":8245,"food_total":3238},"size":{"growth":0,"moments":0,"light_total":0,"food_total":0},"strength":{"growth":0,"moments":0,"light_total":0,"food_total":0},"larder":808,"eaten":1997,"bulk":0,"young":[]}]}]},"generation":1,"position":{"x":153.7986659820563,"y":-236.930682278554},"heading":2.6598734447179497,"roll":0.8235000000000002,"age":10.49999999999999,"birth_radius":0},{"globe":{"id":101,"stage":"swimmer","buds":{"growth":600000,"moments":0,"light_total":0,"food_total":0},"size":{"growth":2550000,"moments":0,"light_total":0,"food_total":0},"strength":{"growth":145255,"moments":60,"light_total":3079,"food_total":2188},"larder":220428,"eaten":291551,"bulk":0,"young":[{"id":102,"stage":"daughter","buds":{"growth":600000,"moments":0,"light_total":0,"food_total":0},"size":{"growth":70544,"moments":60,"light_total":3079,"food_total":1602},"strength":{"growth":0,"moments":0,"light_total":0,"food_total":0},"larder":13397,"eaten":15335,"bulk":171373,"young":[{"id":106,"stage":"granddaughter","buds":{"growth":53803,"moments":60,"light_total":3079,"food_total":1184},"size":{"growth":0,"moments":0,"light_total":0,"food_total":0},"strength":{"growth":0,"moments":0,"light_total":0,"food_total":0},"larder":825,"eaten":839,"bulk":0,"young":[]},{"id":107,"stage":"granddaughter","buds":{"growth":60205,"moments":60,"light_total":3079,"food_total":1184},"size":{"growth":0,"moments":0,"light_total":0,"food_total":0},"strength":{"growth":0,"moments":0,"light_total":0,"food_total":0},"larder":825,"eaten":839,"bulk":0,"young":[]},{"id":108,"stage":"granddaughter","buds":{"growth":50075,"moments":60,"light_total":3079,"food_total":1184},"size":{"growth":0,"moments":0,"light_total":0,"food_total":0},"strength":{"growth":0,"moments":0,"light_total":0,"food_total":0},"larder":825,"eaten":839,"bulk":0,"young":[]},{"id":109,"stage":"granddaughter","buds":{"growth":56476,"moments":60,"light_total":3079,"food_total":1184},"size":{"growth":0,"moments":0,"light_total":0,"food_total":0},"strength":{"growth":0,"moments":0,"light_total":0,"food_total":0},"larder":825,"eaten":839,"bulk":0,"young":[]}]},{"id":103,"stage":"daughter","buds":{"growth":600000,"moments":0,"light_total":0,"food_total":0},"size":{"growth":82791,"moments":60,"light_total":3079,"food_total":1602},"strength":{"growth":0,"moments":0,"light_total":0,"food_total":0},"larder":13397,"eaten":15335,"bulk":171403,"young":[{"id":110,"stage":"granddaughter","buds":{"growth":46341,"moments":60,"light_total":3079,"food_total":1184},"size":{"growth":0,"moments":0,"light_total":0,"food_total":0},"strength":{"growth":0,"moments":0,"light_total":0,"food_total":0},"larder":825,"eaten":839,"bulk":0,"young":[]},{"id":111,"stage":"granddaughter","buds":{"growth":52743,"moments":60,"light_total":3079,"food_total":1184},"size":{"growth":0,"moments":0,"light_total":0,"food_total":0},"strength":{"growth":0,"moments":0,"light_total":0,"food_total":0},"larder":825,"eaten":839,"bulk":0,"young":[]},{"id":112,"stage":"granddaughter","buds":{"growth":59134,"moments":60,"light_total":3079,"food_total":1184},"size":{"growth":0,"moments":0,"light_total":0,"food_total":0},"strength":{"growth":0,"moments":0,"light_total":0,"food_total":0},"larder":825,"eaten":839,"bulk":0,"young":[]},{"id":113,"stage":"granddaughter","buds":{"growth":49014,"moments":60,"light_total":3079,"food_total":1184},"size":{"growth":0,"moments":0,"light_total":0,"food_total":0},"strength":{"growth":0,"moments":0,"light_total":0,"food_total":0},"larder":825,"eaten":839,"bulk":0,"young":[]}]},{"id":104,"stage":"daughter","buds":{"growth":600000,"moments":0,"light_total":0,"food_total":0},"size":{"growth":72704,"moments":60,"light_total":3079,"food_total":1602},"strength":{"growth":0,"moments":0,"light_total":0,"food_total":0},"larder":13397,"eaten":15335,"bulk":171377,"young":[{"id":114,"stage":"granddaughter","buds":{"growth":55407,"moments":60,"light_total":3079,"food_total":1184},"size":{"growth":0,"moments":0,"light_total":0,"food_total":0},"strength":{"growth":0,"moments":0,"light_total":0,"food_total":0},"larder":825,"eaten":839,"bulk":0,"young":[]},{"id":115,"stage":"granddaughter","buds":{"growth":45283,"moments":60,"light_total":3079,"food_total":1184},"size":{"growth":0,"moments":0,"light_total":0,"food_total":0},"strength":{"growth":0,"moments":0,"light_total":0,"food_total":0},"larder":825,"eaten":839,"bulk":0,"young":[]},{"id":116,"stage":"granddaughter","buds":{"growth":51672,"moments":60,"light_total":3079,"food_total":1184},"size":{"growth":0,"moments":0,"light_total":0,"food_total":0},"strength":{"growth":0,"moments":0,"light_total":0,"food_total":0},"larder":825,"eaten":839,"bulk":0,"young":[]},{"id":117,"stage":"granddaughter","buds":{"growth":58071,"moments":60,"light_total":3079,"food_total":1184},"size":{"growth":0,"moments":0,"light_total":0,"food_total":0},"strength":{"growth":0,"moments":0,"light_total":0,"food_total":0},"larder":825,"eaten":839,"bulk":0,"young":[]}]},{"id":105,"stage":"daughter","buds":{"growth":600000,"moments":0,"light_total":0,"food_total":0},"size":{"growth":62621,"moments":60,"light_total":3079,"food_total":1602},"strength":{"growth":0,"moments":0,"light_total":0,"food_total":0},"larder":13397,"eaten":15335,"bulk":171356,"young":[{"id":118,"stage":"granddaughter","buds":{"growth":47955,"moments":60,"light_total":3079,"food_total":1184},"size":{"growth":0,"moments":0,"light_total":0,"food_total":0},"strength":{"growth":0,"moments":0,"light_total":0,"food_total":0},"larder":825,"eaten":839,"bulk":0,"young":[]},{"id":119,"stage":"granddaughter","buds":{"growth":54341,"moments":60,"light_total":3079,"food_total":1184},"size":{"growth":0,"moments":0,"light_total":0,"food_total":0},"strength":{"growth":0,"moments":0,"light_total":0,"food_total":0},"larder":825,"eaten":839,"bulk":0,"young":[]},{"id":120,"stage":"granddaughter","buds":{"growth":60734,"moments":60,"light_total":3079,"food_total":1184},"size":{"growth":0,"moments":0,"light_total":0,"food_total":0},"strength":{"growth":0,"moments":0,"light_total":0,"food_total":0},"larder":825,"eaten":839,"bulk":0,"young":[]},{"id":121,"stage":"granddaughter","buds":{"growth":50609,"moments":60,"light_total":3079,"food_total":1184},"size":{"growth":0,"moments":0,"light_total":0,"food_total":0},"strength":{"growth":0,"moments":0,"light_total":0,"food_total":0},"larder":825,"eaten":839,"bulk":0,"young":[]}]}]},"generation":1,"position":{"x":283.0725951557857,"y":470.7284550446029},"heading":3.3547067100409986,"roll":0.7325,"age":10.49999999999999,"birth_radius":0}],"favorite_id":0,"first_id":0,"next_id":122,"seconds":3.0000000000000013,"since_moment":0,"moments":30},"notebook":{"finds":[{"goal":"racer","globe_id":88},{"goal":"opening","globe_id":89}],"diary":[{"number":1,"name":"Osilda","buds":3,"cells":1300,"strength":100}]},"shelf":[{"swimmer":{"globe":{"id":0,"stage":"swimmer","buds":{"growth":1020000,"moments":0,"light_total":0,"food_total":0},"size":{"growth":1800000,"moments":0,"light_total":0,"food_total":0},"strength":{"growth":593045,"moments":230,"light_total":14950,"food_total":12159},"larder":366052,"eaten":1368038,"bulk":0,"young":[{"id":1,"stage":"daughter","buds":{"growth":1020000,"moments":0,"light_total":0,"food_total":0},"size":{"growth":505078,"moments":230,"light_total":14950,"food_total":9787},"strength":{"growth":0,"moments":0,"light_total":0,"food_total":0},"larder":20680,"eaten":75450,"bulk":167994,"young":[{"id":6,"stage":"granddaughter","buds":{"growth":250482,"moments":230,"light_total":14950,"food_total":8042},"size":{"growth":0,"moments":0,"light_total":0,"food_total":0},"strength":{"growth":0,"moments":0,"light_total":0,"food_total":0},"larder":1185,"eaten":4297,"bulk":0,"young":[]},{"id":7,"stage":"granddaughter","buds":{"growth":207184,"moments":230,"light_total":14950,"food_total":8042},"size":{"growth":0,"moments":0,"light_total":0,"food_total":0},"strength":{"growth":0,"moments":0,"light_total":0,"food_total":0},"larder":1185,"eaten":4297,"bulk":0,"young":[]},{"id":8,"stage":"granddaughter","buds":{"growth":234591,"moments":230,"light_total":14950,"food_total":8042},"size":{"growth":0,"moments":0,"light_total":0,"food_total":0},"strength":{"growth":0,"moments":0,"light_total":0,"food_total":0},"larder":1185,"eaten":4297,"bulk":0,"young":[]},{"id":9,"stage":"granddaughter","buds":{"growth":261824,"moments":230,"light_total":14950,"food_total":8042},"size":{"growth":0,"moments":0,"light_total":0,"food_total":0},"strength":{"growth":0,"moments":0,"light_total":0,"food_total":0},"larder":1185,"eaten":4297,"bulk":0,"young":[]},{"id":10,"stage":"granddaughter","buds":{"growth":218530,"moments":230,"light_total":14950,"food_total":8042},"size":{"growth":0,"moments":0,"light_total":0,"food_total":0},"strength":{"growth":0,"moments":0,"light_total":0,"food_total":0},"larder":1185,"eaten":4297,"bulk":0,"young":[]}]},{"id":2,"stage":"daughter","buds":{"growth":1020000,"moments":0,"light_total":0,"food_total":0},"size":{"growth":604866,"moments":230,"light_total":14950,"food_total":9787},"strength":{"growth":0,"moments":0,"light_total":0,"food_total":0},"larder":20680,"eaten":75450,"bulk":168903,"young":[{"id":11,"stage":"granddaughter","buds":{"growth":245935,"moments":230,"light_total":14950,"food_total":8042},"size":{"growth":0,"moments":0,"light_total":0,"food_total":0},"strength":{"growth":0,"moments":0,"light_total":0,"food_total":0},"larder":1185,"eaten":4297,"bulk":0,"young":[]},{"id":12,"stage":"granddaughter","buds":{"growth":202641,"moments":230,"light_total":14950,"food_total":8042},"size":{"growth":0,"moments":0,"light_total":0,"food_total":0},"strength":{"growth":0,"moments":0,"light_total":0,"food_total":0},"larder":1185,"eaten":4297,"bulk":0,"young":[]},{"id":13,"stage":"granddaughter","buds":{"growth":230056,"moments":230,"light_total":14950,"food_total":8042},"size":{"growth":0,"moments":0,"light_total":0,"food_total":0},"strength":{"growth":0,"moments":0,"light_total":0,"food_total":0},"larder":1185,"eaten":4297,"bulk":0,"young":[]},{"id":14,"stage":"granddaughter","buds":{"growth":257280,"moments":230,"light_total":14950,"food_total":8042},"size":{"growth":0,"moments":0,"light_total":0,"food_total":0},"strength":{"growth":0,"moments":0,"light_total":0,"food_total":0},"larder":1185,"eaten":4297,"bulk":0,"young":[]},{"id":15,"stage":"granddaughter","buds":{"growth":213985,"moments":230,"light_total":14950,"food_total":8042},"size":{"growth":0,"moments":0,"light_total":0,"food_total":0},"strength":{"growth":0,"moments":0,"light_total":0,"food_total":0},"larder":1185,"eaten":4297,"bulk":0,"young":[]}]},{"id":3,"stage":"daughter","buds":{"growth":1020000,"moments":0,"light_total":0,"food_total":0},"size":{"growth":522576,"moments":230,"light_total":14950,"food_total":9787},"strength":{"growth":0,"moments":0,"light_total":0,"food_total":0},"larder":20680,"eaten":75450,"bulk":168167,"young":[{"id":16,"stage":"granddaughter","buds":{"growth":241403,"moments":230,"light_total":14950,"food_total":8042},"size":{"growth":0,"moments":0,"light_total":0,"food_total":0},"strength":{"growth":0,"moments":0,"light_total":0,"food_total":0},"larder":1185,"eaten":4297,"bulk":0,"young":[]},{"id":17,"stage":"granddaughter","buds":{"growth":198105,"moments":230,"light_total":14950,"food_total":8042},"size":{"growth":0,"moments":0,"light_total":0,"food_total":0},"strength":{"growth":0,"moments":0,"light_total":0,"food_total":0},"larder":1185,"eaten":4297,"bulk":0,"young":[]},{"id":18,"stage":"granddaughter","buds":{"growth":225329,"moments":230,"light_total":14950,"food_total":8042},"size":{"growth":0,"moments":0,"light_total":0,"food_total":0},"strength":{"growth":0,"moments":0,"light_total":0,"food_total":0},"larder":1185,"eaten":4297,"bulk":0,"young":[]},{"id":19,"stage":"granddaughter","buds":{"growth":252744,"moments":230,"light_total":14950,"food_total":8042},"size":{"growth":0,"moments":0,"light_total":0,"food_total":0},"strength":{"growth":0,"moments":0,"light_total":0,"food_total":0},"larder":1185,"eaten":4297,"bulk":0,"young":[]},{"id":20,"stage":"granddaughter","buds":{"growth":209454,"moments":230,"light_total":14950,"food_total":8042},"size":{"growth":0,"moments":0,"light_total":0,"food_total":0},"strength":{"growth":0,"moments":0,"light_total":0,"food_total":0},"larder":1185,"eaten":4297,"bulk":0,"young":[]}]},{"id":4,"stage":"daughter","buds":{"growth":1020000,"moments":0,"light_total":0,"food_total":0},"size":{"growth":622555,"moments":230,"light_total":14950,"food_total":9787},"strength":{"growth":0,"moments":0,"light_total":0,"food_total":0},"larder":20680,"eaten":75450,"bulk":169065,"young":[{"id":21,"stage":"granddaughter","buds":{"growth":236859,"moments":230,"light_total":14950,"food_total":8042},"size":{"growth":0,"moments":0,"light_total":0,"food_total":0},"strength":{"growth":0,"moments":0,"light_total":0,"food_total":0},"larder":1185,"eaten":4297,"bulk":0,"young":[]},{"id":22,"stage":"granddaughter","buds":{"growth":193575,"moments":230,"light_total":14950,"food_total":8042},"size":{"growth":0,"moments":0,"light_total":0,"food_total":0},"strength":{"growth":0,"moments":0,"light_total":0,"food_total":0},"larder":1185,"eaten":4297,"bulk":0,"young":[]},{"id":23,"stage":"granddaughter","buds":{"growth":220794,"moments":230,"light_total":14950,"food_total":8042},"size":{"growth":0,"moments":0,"light_total":0,"food_total":0},"strength":{"growth":0,"moments":0,"light_total":0,"food_total":0},"larder":1185,"eaten":4297,"bulk":0,"young":[]},{"id":24,"stage":"granddaughter","buds":{"growth":248201,"moments":230,"light_total":14950,"food_total":8042},"size":{"growth":0,"moments":0,"light_total":0,"food_total":0},"strength":{"growth":0,"moments":0,"light_total":0,"food_total":0},"larder":1185,"eaten":4297,"bulk":0,"young":[]},{"id":25,"stage":"granddaughter","buds":{"growth":204922,"moments":230,"light_total":14950,"food_total":8042},"size":{"growth":0,"moments":0,"light_total":0,"food_total":0},"strength":{"growth":0,"moments":0,"light_total":0,"food_total":0},"larder":1185,"eaten":4297,"bulk":0,"young":[]}]},{"id":5,"stage":"daughter","buds":{"growth":1020000,"moments":0,"light_total":0,"food_total":0},"size":{"growth":540267,"moments":230,"light_total":14950,"food_total":9787},"strength":{"growth":0,"moments":0,"light_total":0,"food_total":0},"larder":20680,"eaten":75450,"bulk":168313,"young":[{"id":26,"stage":"granddaughter","buds":{"growth":232324,"moments":230,"light_total":14950,"food_total":8042},"size":{"growth":0,"moments":0,"light_total":0,"food_total":0},"strength":{"growth":0,"moments":0,"light_total":0,"food_total":0},"larder":1185,"eaten":4297,"bulk":0,"young":[]},{"id":27,"stage":"granddaughter","buds":{"growth":259545,"moments":230,"light_total":14950,"food_total":8042},"size":{"growth":0,"moments":0,"light_total":0,"food_total":0},"strength":{"growth":0,"moments":0,"light_total":0,"food_total":0},"larder":1185,"eaten":4297,"bulk":0,"young":[]},{"id":28,"stage":"granddaughter","buds":{"growth":216264,"moments":230,"light_total":14950,"food_total":8042},"size":{"growth":0,"moments":0,"light_total":0,"food_total":0},"strength":{"growth":0,"moments":0,"light_total":0,"food_total":0},"larder":1185,"eaten":4297,"bulk":0,"young":[]},{"id":29,"stage":"granddaughter","buds":{"growth":243665,"moments":230,"light_total":14950,"food_total":8042},"size":{"growth":0,"moments":0,"light_total":0,"food_total":0},"strength":{"growth":0,"moments":0,"light_total":0,"food_total":0},"larder":1185,"eaten":4297,"bulk":0,"young":[]},{"id":30,"stage":"granddaughter","buds":{"growth":200375,"moments":230,"light_total":14950,"food_total":8042},"size":{"growth":0,"moments":0,"light_total":0,"food_total":0},"strength":{"growth":0,"moments":0,"light_total":0,"food_total":0},"larder":1185,"eaten":4297,"bulk":0,"young":[]}]}]},"generation":1,"position":{"x":-250,"y":60},"heading":0.17030444213788673,"roll":0,"age":7.5,"birth_radius":0},"favorite_id":6,"seal":0,"checksum":465},{"swimmer":{"globe":{"id":88,"stage":"swimmer","buds":{"growth":0,"moments":0,"light_total":0,"food_total":0},"size":{"growth":300000,"moments":0,"light_total":0,"food_total":0},"strength":{"growth":490372,"moments":170,"light_total":11050,"food_total":9067},"larder":369736,"eaten":1015060,"bulk":0,"young":[{"id":89,"stage":"daughter","buds":{"growth":0,"moments":0,"light_total":0,"food_total":0},"size":{"growth":414603,"moments":170,"light_total":11050,"food_total":7279},"strength":{"growth":0,"moments":0,"light_total":0,"food_total":0},"larder":21044,"eaten":55997,"bulk":95728,"young":[{"id":92,"stage":"granddaughter","buds":{"growth":154048,"moments":170,"light_total":11050,"food_total":5935},"size":{"growth":0,"moments":0,"light_total":0,"food_total":0},"strength":{"growth":0,"moments":0,"light_total":0,"food_total":0},"larder":1205,"eaten":3245,"bulk":0,"young":[]},{"id":93,"stage":"granddaughter","buds":{"growth":175100,"moments":170,"light_total":11050,"food_total":5935},"size":{"growth":0,"moments":0,"light_total":0,"food_total":0},"strength":{"growth":0,"moments":0,"light_total":0,"food_total":0},"larder":1205,"eaten":3245,"bulk":0,"young":[]},{"id":94,"stage":"granddaughter","buds":{"growth":195999,"moments":170,"light_total":11050,"food_total":5935},"size":{"growth":0,"moments":0,"light_total":0,"food_total":0},"strength":{"growth":0,"moments":0,"light_total":0,"food_total":0},"larder":1205,"eaten":3245,"bulk":0,"young":[]}]},{"id":90,"stage":"daughter","buds":{"growth":0,"moments":0,"light_total":0,"food_total":0},"size":{"growth":489529,"moments":170,"light_total":11050,"food_total":7279},"strength":{"growth":0,"moments":0,"light_total":0,"food_total":0},"larder":21044,"eaten":55997,"bulk":96012,"young":[{"id":95,"stage":"granddaughter","buds":{"growth":162740,"moments":170,"light_total":11050,"food_total":5935},"size":{"growth":0,"moments":0,"light_total":0,"food_total":0},"strength":{"growth":0,"moments":0,"light_total":0,"food_total":0},"larder":1205,"eaten":3245,"bulk":0,"young":[]},{"id":96,"stage":"granddaughter","buds":{"growth":183783,"moments":170,"light_total":11050,"food_total":5935},"size":{"growth":0,"moments":0,"light_total":0,"food_total":0},"strength":{"growth":0,"moments":0,"light_total":0,"food_total":0},"larder":1205,"eaten":3245,"bulk":0,"young":[]},{"id":97,"stage":"granddaughter","buds":{"growth":150526,"moments":170,"light_total":11050,"food_total":5935},"size":{"growth":0,"moments":0,"light_total":0,"food_total":0},"strength":{"growth":0,"moments":0,"light_total":0,"food_total":0},"larder":1205,"eaten":3245,"bulk":0,"young":[]}]},{"id":91,"stage":"daughter","buds":{"growth":0,"moments":0,"light_total":0,"food_total":0},"size":{"growth":427774,"moments":170,"light_total":11050,"food_total":7279},"strength":{"growth":0,"moments":0,"light_total":0,"food_total":0},"larder":21044,"eaten":55997,"bulk":95778,"young":[{"id":98,"stage":"granddaughter","buds":{"growth":171555,"moments":170,"light_total":11050,"food_total":5935},"size":{"growth":0,"moments":0,"light_total":0,"food_total":0},"strength":{"growth":0,"moments":0,"light_total":0,"food_total":0},"larder":1205,"eaten":3245,"bulk":0,"young":[]},{"id":99,"stage":"granddaughter","buds":{"growth":192600,"moments":170,"light_total":11050,"food_total":5935},"size":{"growth":0,"moments":0,"light_total":0,"food_total":0},"strength":{"growth":0,"moments":0,"light_total":0,"food_total":0},"larder":1205,"eaten":3245,"bulk":0,"young":[]},{"id":100,"stage":"granddaughter","buds":{"growth":159214,"moments":170,"light_total":11050,"food_total":5935},"size":{"growth":0,"moments":0,"light_total":0,"food_total":0},"strength":{"growth":0,"moments":0,"light_total":0,"food_total":0},"larder":1205,"eaten":3245,"bulk":0,"young":[]}]}]},"generation":1,"position":{"x":-560,"y":-190},"heading":6.079913778618795,"roll":0,"age":7.5,"birth_radius":0},"favorite_id":92,"seal":0,"checksum":1222},null,null,null,null]}
