// Each animal's silhouette, which is computed from its bones when the page is built.
import ./animals { Animal }
import ./polygon { Bulk }
import ./skeleton
import ./vector { Vector }

// Every silhouette, and the cloud itself, has the area of a square with this side.
pub const side = 150.0

const points_per_animal = 96

// `source` is where the bones' own drawing sits, for placing an eye or a whisker on the silhouette.
data Portrait { points: List<Vector>, source: Bulk }

const portraits: List<Portrait> = Animal.all.map(portray)

fn portray(animal: Animal) -> Portrait {
  traced = skeleton.trace(animal.bones(), points_per_animal)
  Portrait { points: polygon.resized(traced, side), source: polygon.bulk(traced) }
}

pub fn of(animal: Animal) -> [Vector] { portraits[Int(animal)].points }

pub fn source(animal: Animal) -> Bulk { portraits[Int(animal)].source }
