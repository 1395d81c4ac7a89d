{
  "file_spec": 1.1,
  "frame_classes": ["creasePattern"],
  "vertices_coords": [
    [0, 0], [1, 0], [1, 1], [0, 1], [0, 0.5], [1, 0.5], [0.5, 0], [0.5, 1], [0.5, 0.5, 0],
    [0.25, 0.5], [0.25, 0], [0.8, 0.9]
  ],
  "edges_vertices": [
    [0, 1], [2, 1], [2, 3], [0, 3], [4, 9], [9, 8], [8, 5], [6, 8], [8, 7], [10, 9], [8, 2]
  ],
  "edges_assignment": ["B", "B", "B", "B", "V", "V", "V", "V", "M", "F", "J"],
  "file_frames": [{"frame_classes": ["foldedForm"]}]
}
