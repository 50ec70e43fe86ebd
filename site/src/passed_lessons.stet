// The lessons that you've won, which the browser keeps.
import json { Json }
import storage
import ./lessons { Lesson }

data Progress { passed: List<Lesson> = [] }
Progress is Json

live saved = storage.slot("lessons", Progress {})

pub fn has(lesson: Lesson) -> Bool { @saved.value.passed.has(lesson) }

pub fn add(lesson: Lesson) {
  @saved.change(it => if not it.passed.has(lesson) { it.passed.push(lesson) })
}
