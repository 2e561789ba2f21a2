{
  "checks": [
    {"id": "weight-02", "kind": "stack_weight", "bay": 2},
    {"id": "weight-06", "kind": "stack_weight", "bay": 6},
    {"id": "goods-02", "kind": "segregation", "bay": 2},
    {"id": "lashing-06", "kind": "lashing", "bay": 6, "needs": ["weight-06"]},
    {"id": "lashing-02", "kind": "lashing", "bay": 2, "needs": ["weight-02", "goods-02", "lashing-06"]}
  ]
}
