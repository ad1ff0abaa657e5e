import ./views/welcome { Welcome }

view Page() {
  <div class="studio dark">
    <div class="bunting"></div>
    <Welcome on.choose={}/>
  </div>
}
