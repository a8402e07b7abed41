[
  {
    "Aster": [
      {"type": "add", "region": "Coast", "blocks": 3},
      {"type": "add", "region": "Hills", "blocks": 2}
    ],
    "Birch": [{"type": "add", "region": "Coast", "blocks": 3}],
    "Cedar": [
      {"type": "add", "region": "Coast", "blocks": 2},
      {"type": "add", "region": "Hills", "blocks": 1}
    ]
  },
  {
    "Aster": [{"type": "reduce", "region": "Hills", "blocks": 2, "price": 410}],
    "Birch": [{"type": "switch", "from": "Coast", "to": "Hills", "blocks": 1, "price": 1060}],
    "Cedar": []
  },
  {
    "Aster": [],
    "Birch": [{"type": "reduce", "region": "Coast", "blocks": 2, "price": 1180}]
  }
]
