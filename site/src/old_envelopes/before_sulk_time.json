{
  "letter":{
    "postmarks":[{"mark":{"die":"cork","x":80,"y":90,"tilt":3},"office":0,"day":0}],
    "office":1,
    "day":20
  },
  "visits":[
    {"office":0,"day":0,"inked":8,"clerk_tries":0,"won_commission":true},
    {"office":1,"day":4,"inked":16,"clerk_tries":0,"won_commission":true},
    {"office":2,"day":8,"inked":25,"clerk_tries":0,"won_commission":false},
    {"office":3,"day":12,"inked":33,"clerk_tries":0,"won_commission":true},
    {"office":4,"day":16,"inked":41,"clerk_tries":3,"won_commission":true},
    {"office":5,"day":20,"inked":50,"clerk_tries":3,"won_commission":true}
  ],
  "face":{
    "stains":[
      {"postmark":{"mark":{"die":"cork","x":80,"y":90,"tilt":3},"office":0,"day":0},"head":{"x":130,"y":110}}
    ],
    "splashes":[],
    "poise":90,
    "close_shaves":11
  },
  "head":{"x":230,"y":290}
}
