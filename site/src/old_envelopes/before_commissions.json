{
  "letter":{
    "postmarks":[{"mark":{"die":"cork","x":80,"y":90,"tilt":3},"office":0,"day":0}],
    "office":1,
    "day":20
  },
  "visits":[
    {"office":0,"day":0,"inked":9,"clerk_tries":0},
    {"office":1,"day":4,"inked":18,"clerk_tries":0},
    {"office":2,"day":8,"inked":28,"clerk_tries":0},
    {"office":3,"day":12,"inked":37,"clerk_tries":0},
    {"office":4,"day":16,"inked":46,"clerk_tries":0},
    {"office":5,"day":20,"inked":56,"clerk_tries":3}
  ],
  "face":{
    "stains":[],
    "splashes":[],
    "poise":100,
    "close_shaves":13
  },
  "head":{"x":230,"y":290}
}
