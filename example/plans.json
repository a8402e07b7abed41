{
  "Aster": {"values": {"Coast": [1500, 1200], "Hills": [520, 450]}, "budget": 4000},
  "Birch": {"values": {"Coast": [1400, 1300, 1150], "Hills": [480]}},
  "Cedar": {"values": {"Coast": [1350, 1250], "Hills": [600]}, "budget": 1800}
}
