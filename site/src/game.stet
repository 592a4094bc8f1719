// The state of play.
import ./logic/lakes { Lake }
import ./rules/sketch { Sketch }

pub var sketch = Sketch(Lake { volcano: :ambrym, number: 1 }.puzzle())
