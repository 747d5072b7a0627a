import ./drawing { Drawing, Emphasis }
import ./generator { generate }
import ./recipe { Level }

view Page() {
  <main>
    for level in Level.all {
      train = generate(:lesson(level, 2), 1)
      <div class="stage">
        <Drawing train={train} emphasis={Emphasis { asked: train.output_shaft() }} minutes={0.0}/>
      </div>
    }
  </main>
}
