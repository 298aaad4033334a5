{
  "list_size": 3,
  "order": ["passage", {"sponsor": ["Government"]}, {"kind": ["strike", "replace", "insert"]}, "position"]
}
