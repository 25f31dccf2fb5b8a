{"frame":"rug","symmetry":"quarter_turn","start":[{"at":{"x":3,"y":0},"direction":"down"},{"at":{"x":5,"y":0},"direction":"down"},{"at":{"x":2,"y":1},"direction":"across"},{"at":{"x":1,"y":2},"direction":"down"},{"at":{"x":5,"y":2},"direction":"across"},{"at":{"x":3,"y":6},"direction":"down"}],"cousin_strokes":[{"at":{"x":1,"y":2},"direction":"down"},{"at":{"x":5,"y":6},"direction":"down"},{"at":{"x":6,"y":3},"direction":"down"},{"at":{"x":1,"y":4},"direction":"across"}],"shortcut":[{"at":{"x":3,"y":0},"direction":"across"},{"at":{"x":4,"y":1},"direction":"across"},{"at":{"x":5,"y":4},"direction":"down"}],"strokes":[{"at":{"x":1,"y":2},"direction":"down"}]}
