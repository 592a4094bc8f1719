// The state of play.
import ./logic/lakes { Lake }
import ./rules/sketch { Sketch }

pub var sketch = Sketch(Lake.lesson(1).puzzle())
