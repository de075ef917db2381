// All that's written on the map, set out so that it can be read.
import ./books { Book, BookId }
import ./charts { Chart }
import ./steps { Step }
import ./tallies { Tally, place_tallies }
import ./titles { Area, Title, halo_radius }

pub data Lettering { titles: Map<BookId, Title>, tallies: List<Tally> }

pub fn Lettering.new(chart: Chart, shown: [Book], lit: [BookId], route: [Step]) -> Lettering {
  titles = Map.of(shown, it => (it.id, Title(it.title, chart.places[it.id], lit.has(it.id))))
  dots = chart.places.values().map(it => Area.around(it, halo_radius))
  Lettering {
    titles,
    tallies: place_tallies(chart, route, dots + titles.values().map(it => it.area)),
  }
}
