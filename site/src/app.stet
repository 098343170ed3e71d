import ./rules/pond { Pond }
import ./views/portrait { Portrait }

view Page() {
  <main>
    for number, fish in Pond(:mill, 1).fish key number {
      <Portrait markings={fish} in_pencil={number % 4 == 3}/>
    }
  </main>
}
