{
  "cuts": [
    {
      "name": "Approach",
      "floor": {
        "kind": "channel",
        "center_line": [
          {
            "east": 402060,
            "north": 5712060
          },
          {
            "east": 402230,
            "north": 5712120
          },
          {
            "east": 402330,
            "north": 5712220
          }
        ],
        "width": 50
      },
      "depth": 9,
      "slope": 4
    },
    {
      "name": "Berth 1",
      "floor": {
        "kind": "berth",
        "outline": [
          {
            "east": 402250,
            "north": 5712235
          },
          {
            "east": 402440,
            "north": 5712235
          },
          {
            "east": 402440,
            "north": 5712285
          },
          {
            "east": 402250,
            "north": 5712285
          }
        ]
      },
      "depth": 11,
      "slope": 3
    },
    {
      "name": "Basin",
      "floor": {
        "kind": "berth",
        "outline": [
          {
            "east": 402300,
            "north": 5712170
          },
          {
            "east": 402380,
            "north": 5712150
          },
          {
            "east": 402430,
            "north": 5712185
          },
          {
            "east": 402430,
            "north": 5712240
          },
          {
            "east": 402300,
            "north": 5712240
          }
        ]
      },
      "depth": 8.5,
      "slope": 3
    }
  ],
  "quays": [
    {
      "name": "North quay",
      "face": [
        {
          "east": 402170,
          "north": 5712310
        },
        {
          "east": 402510,
          "north": 5712310
        }
      ],
      "strip_width": 10
    },
    {
      "name": "East pier",
      "face": [
        {
          "east": 402510,
          "north": 5712310
        },
        {
          "east": 402510,
          "north": 5712170
        }
      ],
      "strip_width": 10
    }
  ]
}
