{"frame":"amulet","symmetry":"mirror","start":[{"at":{"x":0,"y":-3},"direction":"down"},{"at":{"x":1,"y":-2},"direction":"down"},{"at":{"x":0,"y":-1},"direction":"across"},{"at":{"x":2,"y":-1},"direction":"down"},{"at":{"x":1,"y":0},"direction":"down"},{"at":{"x":0,"y":1},"direction":"across"},{"at":{"x":3,"y":2},"direction":"across"}],"cousin_strokes":[{"at":{"x":3,"y":4},"direction":"across"},{"at":{"x":0,"y":1},"direction":"across"},{"at":{"x":0,"y":-1},"direction":"across"}],"shortcut":[{"at":{"x":0,"y":-1},"direction":"down"},{"at":{"x":0,"y":1},"direction":"down"}],"strokes":[{"at":{"x":0,"y":-1},"direction":"down"},{"at":{"x":0,"y":1},"direction":"down"}]}
{"frame":"rug","symmetry":"half_turn","start":[{"at":{"x":3,"y":0},"direction":"down"},{"at":{"x":-4,"y":1},"direction":"down"},{"at":{"x":-2,"y":1},"direction":"across"},{"at":{"x":2,"y":1},"direction":"across"},{"at":{"x":-5,"y":2},"direction":"down"},{"at":{"x":-1,"y":2},"direction":"down"},{"at":{"x":1,"y":2},"direction":"down"},{"at":{"x":0,"y":3},"direction":"across"},{"at":{"x":6,"y":3},"direction":"across"},{"at":{"x":-1,"y":4},"direction":"across"},{"at":{"x":3,"y":4},"direction":"down"},{"at":{"x":5,"y":4},"direction":"across"},{"at":{"x":1,"y":6},"direction":"across"},{"at":{"x":3,"y":6},"direction":"across"}],"cousin_strokes":[{"at":{"x":-1,"y":4},"direction":"down"},{"at":{"x":-2,"y":1},"direction":"across"},{"at":{"x":-5,"y":4},"direction":"down"},{"at":{"x":-4,"y":3},"direction":"across"}],"shortcut":[{"at":{"x":2,"y":1},"direction":"across"},{"at":{"x":-5,"y":6},"direction":"across"},{"at":{"x":0,"y":5},"direction":"down"}],"strokes":[{"at":{"x":-1,"y":4},"direction":"down"},{"at":{"x":-2,"y":1},"direction":"across"},{"at":{"x":-5,"y":4},"direction":"down"},{"at":{"x":-4,"y":3},"direction":"across"}]}
{"frame":"winds","symmetry":"quarter_turn","start":[{"at":{"x":3,"y":0},"direction":"down"},{"at":{"x":2,"y":1},"direction":"across"},{"at":{"x":4,"y":1},"direction":"down"},{"at":{"x":8,"y":1},"direction":"down"},{"at":{"x":1,"y":2},"direction":"down"},{"at":{"x":3,"y":2},"direction":"down"},{"at":{"x":2,"y":3},"direction":"across"},{"at":{"x":1,"y":4},"direction":"across"},{"at":{"x":2,"y":5},"direction":"across"},{"at":{"x":1,"y":6},"direction":"down"}],"cousin_strokes":[{"at":{"x":2,"y":7},"direction":"down"},{"at":{"x":2,"y":1},"direction":"down"},{"at":{"x":8,"y":1},"direction":"down"},{"at":{"x":3,"y":0},"direction":"down"},{"at":{"x":1,"y":4},"direction":"across"}],"shortcut":[{"at":{"x":5,"y":2},"direction":"across"},{"at":{"x":3,"y":2},"direction":"across"},{"at":{"x":3,"y":0},"direction":"across"},{"at":{"x":4,"y":1},"direction":"down"}],"strokes":[{"at":{"x":5,"y":2},"direction":"across"},{"at":{"x":3,"y":2},"direction":"across"},{"at":{"x":3,"y":0},"direction":"across"},{"at":{"x":4,"y":1},"direction":"down"},{"at":{"x":5,"y":0},"direction":"down"}]}
{"frame":"corral","symmetry":"mirrors","start":[{"at":{"x":1,"y":0},"direction":"across"},{"at":{"x":3,"y":0},"direction":"down"},{"at":{"x":5,"y":0},"direction":"down"},{"at":{"x":7,"y":0},"direction":"across"},{"at":{"x":8,"y":1},"direction":"down"},{"at":{"x":1,"y":2},"direction":"down"},{"at":{"x":0,"y":3},"direction":"across"},{"at":{"x":6,"y":3},"direction":"across"},{"at":{"x":0,"y":5},"direction":"across"},{"at":{"x":3,"y":6},"direction":"across"}],"cousin_strokes":[{"at":{"x":7,"y":0},"direction":"across"},{"at":{"x":6,"y":3},"direction":"across"},{"at":{"x":0,"y":5},"direction":"across"},{"at":{"x":5,"y":0},"direction":"down"},{"at":{"x":0,"y":3},"direction":"across"},{"at":{"x":3,"y":0},"direction":"down"},{"at":{"x":5,"y":8},"direction":"across"}],"shortcut":[{"at":{"x":5,"y":0},"direction":"down"},{"at":{"x":0,"y":5},"direction":"across"},{"at":{"x":8,"y":1},"direction":"across"},{"at":{"x":0,"y":3},"direction":"across"},{"at":{"x":3,"y":0},"direction":"across"},{"at":{"x":3,"y":8},"direction":"down"}],"strokes":[{"at":{"x":5,"y":0},"direction":"down"},{"at":{"x":0,"y":5},"direction":"across"}]}
{"frame":"roof","symmetry":"quarter_turn","start":[{"at":{"x":3,"y":0},"direction":"down"},{"at":{"x":5,"y":0},"direction":"down"},{"at":{"x":2,"y":1},"direction":"across"},{"at":{"x":10,"y":1},"direction":"down"},{"at":{"x":9,"y":2},"direction":"across"},{"at":{"x":3,"y":6},"direction":"down"},{"at":{"x":3,"y":8},"direction":"across"},{"at":{"x":4,"y":9},"direction":"down"},{"at":{"x":1,"y":10},"direction":"down"}],"cousin_strokes":[{"at":{"x":2,"y":1},"direction":"down"},{"at":{"x":1,"y":10},"direction":"across"},{"at":{"x":3,"y":0},"direction":"across"},{"at":{"x":2,"y":7},"direction":"down"},{"at":{"x":3,"y":6},"direction":"down"},{"at":{"x":5,"y":0},"direction":"across"}],"shortcut":[{"at":{"x":4,"y":9},"direction":"down"},{"at":{"x":3,"y":0},"direction":"across"},{"at":{"x":3,"y":6},"direction":"across"},{"at":{"x":1,"y":6},"direction":"across"},{"at":{"x":5,"y":0},"direction":"down"}],"strokes":[{"at":{"x":4,"y":9},"direction":"down"},{"at":{"x":3,"y":0},"direction":"across"},{"at":{"x":3,"y":6},"direction":"across"},{"at":{"x":1,"y":6},"direction":"across"},{"at":{"x":5,"y":0},"direction":"down"}]}
