import ./scene/stage { Stage }

view Page() {
  <main><Stage/></main>
}
