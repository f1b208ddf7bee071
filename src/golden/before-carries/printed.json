{
  "by_heading": [
    [
      3,
      {
        "current": 218073,
        "previous": 157065
      }
    ],
    [
      4,
      {
        "current": 542219,
        "previous": 473309
      }
    ],
    [
      5,
      {
        "current": 601619,
        "previous": 524730
      }
    ],
    [
      6,
      {
        "current": 902233,
        "previous": 797355
      }
    ],
    [
      7,
      {
        "current": 858335,
        "previous": 766229
      }
    ],
    [
      8,
      {
        "current": 41890,
        "previous": 29168
      }
    ],
    [
      9,
      {
        "current": 2008,
        "previous": 1958
      }
    ],
    [
      10,
      {
        "current": -50870,
        "previous": -47143
      }
    ],
    [
      11,
      {
        "current": -84852,
        "previous": -73638
      }
    ],
    [
      12,
      {
        "current": -71576,
        "previous": -66032
      }
    ],
    [
      13,
      {
        "current": -93316,
        "previous": -85812
      }
    ],
    [
      14,
      {
        "current": -44084,
        "previous": -40620
      }
    ],
    [
      15,
      {
        "current": -49232,
        "previous": -45192
      }
    ],
    [
      16,
      {
        "current": -59400,
        "previous": -51421
      }
    ],
    [
      17,
      {
        "current": -62485,
        "previous": -54165
      }
    ],
    [
      18,
      {
        "current": 3085,
        "previous": 2744
      }
    ],
    [
      19,
      {
        "current": -324146,
        "previous": -316244
      }
    ],
    [
      20,
      {
        "current": -115895,
        "previous": -110764
      }
    ],
    [
      21,
      {
        "current": -208251,
        "previous": -205480
      }
    ],
    [
      22,
      {
        "current": -218073,
        "previous": -157065
      }
    ],
    [
      23,
      {
        "current": 3590789,
        "previous": 3297179
      }
    ],
    [
      24,
      {
        "current": 3258056,
        "previous": 3027833
      }
    ],
    [
      25,
      {
        "current": 310000,
        "previous": 310000
      }
    ],
    [
      26,
      {
        "current": 2948056,
        "previous": 2717833
      }
    ],
    [
      27,
      {
        "current": 1959043,
        "previous": 1788716
      }
    ],
    [
      28,
      {
        "current": 916874,
        "previous": 857768
      }
    ],
    [
      29,
      {
        "current": 72139,
        "previous": 71349
      }
    ],
    [
      30,
      {
        "current": 332733,
        "previous": 269346
      }
    ],
    [
      31,
      {
        "current": 11240,
        "previous": 10991
      }
    ],
    [
      32,
      {
        "current": 130832,
        "previous": 123119
      }
    ],
    [
      33,
      {
        "current": 190661,
        "previous": 135236
      }
    ],
    [
      34,
      {
        "current": 3590789,
        "previous": 3297179
      }
    ],
    [
      35,
      {
        "current": 1421850,
        "previous": 1181517
      }
    ],
    [
      36,
      {
        "current": 740000,
        "previous": 740000
      }
    ],
    [
      37,
      {
        "current": 681850,
        "previous": 441517
      }
    ],
    [
      38,
      {
        "current": 1770745,
        "previous": 1738494
      }
    ],
    [
      39,
      {
        "current": 380375,
        "previous": 352969
      }
    ],
    [
      40,
      {
        "current": 1390370,
        "previous": 1385525
      }
    ],
    [
      41,
      {
        "current": 398194,
        "previous": 377168
      }
    ],
    [
      42,
      {
        "current": 0,
        "previous": 12640
      }
    ],
    [
      43,
      {
        "current": 45893,
        "previous": 43893
      }
    ],
    [
      44,
      {
        "current": 331161,
        "previous": 300732
      }
    ],
    [
      45,
      {
        "current": 21140,
        "previous": 19903
      }
    ]
  ]
}
