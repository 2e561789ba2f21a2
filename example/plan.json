{
  "vessel": "Petrel",
  "bays": [
    {
      "number": 2,
      "containers": [
        {"id": "PTRU1000010", "row": 1, "tier": 82, "weight_kg": 24000},
        {"id": "PTRU1000026", "row": 1, "tier": 84, "weight_kg": 12000, "hazard_classes": ["3"]}
      ]
    },
    {
      "number": 6,
      "containers": [
        {"id": "PTRU1000031", "row": 1, "tier": 82, "weight_kg": 30000},
        {"id": "PTRU1000047", "row": 1, "tier": 84, "weight_kg": 29000},
        {"id": "PTRU1000052", "row": 1, "tier": 86, "weight_kg": 28000},
        {"id": "PTRU1000068", "row": 2, "tier": 82, "weight_kg": 18000, "hazard_classes": ["5.1"]}
      ]
    }
  ]
}
