import ./picture { Picture }
import ./plate { Plate }
import ./scene { scene_for }

view Page() {
  <main class="flow">
    <h1>"Color Depends on Company"</h1>
    <div class="columns">
      for plate in Plate.all {
        color = plate.scale.color(50)
        <section id="plate-{plate.name}">
          <Picture scene={scene_for(plate)} left={color} right={color}/>
        </section>
      }
    </div>
  </main>
}
