// The animals that the children know. They all face the way that the cloud drifts.
import ./skeleton { Bone, ball, limb }

pub table Animal | article: Str {
  rabbit         | "a"
  crocodile      | "a"
  giraffe        | "a"
  swan           | "a"
  whale          | "a"
  snail          | "a"
  tortoise       | "a"
  elephant       | "an"
  camel          | "a"
  dinosaur       | "a"
  dove           | "a"
  cat            | "a"
}

// Such as "an elephant".
pub fn Animal.phrase(self) -> Text { "{@article} {@name}" }

// Such as "An elephant!"
pub fn Animal.shout(self) -> Text { "A{@phrase()[1..]}!" }

pub fn Animal.bones(self) -> List<Bone> {
  match self {
    :rabbit => [
      limb(35, 28, 26, 54, 28, 18),  // body
      limb(68, 55, 15, 79, 51, 9),   // head
      limb(61, 66, 5, 46, 96, 7.5),  // ears
      limb(71, 68, 5, 75, 100, 7.5),
      ball(5, 19, 9),            // tail
      limb(35, 6, 6, 72, 6, 6),  // feet
    ]
    :crocodile => [
      limb(58, 20, 13, 96, 20, 13),  // body
      limb(56, 20, 11, 2, 16, 3),    // tail
      limb(108, 22, 9, 154, 20, 6),  // snout
      ball(114, 31, 5),              // brow
      limb(60, 12, 6, 62, 1, 5),     // legs
      limb(94, 12, 6, 97, 1, 5),
    ]
    :giraffe => [
      limb(22, 48, 13, 46, 52, 14),      // body
      limb(50, 58, 9, 63, 110, 6),       // neck
      limb(65, 113, 8, 80, 108, 5),      // head
      limb(62, 118, 2.5, 60, 126, 2.5),  // horn
      limb(18, 42, 7, 15, 6, 4.5),       // legs
      limb(49, 44, 7, 52, 6, 4.5),
    ]
    :swan => [
      limb(34, 18, 18, 62, 17, 17),  // body
      limb(28, 22, 14, 4, 38, 4),    // tail
      limb(72, 24, 8, 68, 50, 6),    // neck
      limb(68, 50, 6, 72, 69, 6),
      limb(77, 72, 8, 95, 65, 2.5),  // head
    ]
    :whale => [
      limb(64, 24, 22, 96, 26, 24),  // body
      limb(60, 22, 19, 26, 24, 8),
      limb(26, 24, 8, 15, 41, 5),  // tail
      limb(15, 43, 6, 0, 52, 4),   // flukes
      limb(15, 43, 6, 25, 57, 4),
    ]
    :snail => [
      ball(44, 36, 29),             // shell
      limb(0, 4, 3.5, 82, 8, 8),    // foot
      limb(84, 10, 8, 93, 30, 8),   // head
      limb(95, 36, 3, 100, 50, 3),  // feeler
    ]
    :tortoise => [
      ball(48, 34, 24),  // shell
      limb(28, 25, 15, 68, 25, 15),
      limb(80, 24, 6, 101, 30, 9),  // head
      limb(25, 14, 7, 22, 1, 7),    // legs
      limb(70, 14, 7, 73, 1, 7),
      limb(14, 19, 4, 3, 16, 2.5),  // tail
    ]
    :elephant => [
      limb(28, 48, 24, 54, 49, 25),   // body
      ball(82, 58, 18),               // head
      limb(95, 54, 8, 105, 36, 5.5),  // trunk
      limb(105, 36, 5.5, 107, 18, 4.5),
      limb(19, 34, 10, 18, 7, 9),  // legs
      limb(61, 34, 10, 62, 7, 9),
    ]
    :camel => [
      limb(22, 48, 14, 60, 48, 14),  // body
      limb(24, 56, 11, 24, 72, 7),   // humps
      limb(54, 56, 11, 54, 72, 7),
      limb(68, 46, 8, 85, 52, 6.5),  // neck
      limb(85, 52, 6.5, 90, 74, 5.5),
      limb(92, 77, 7, 105, 74, 5),  // head
      limb(17, 40, 7, 15, 5, 4.5),  // legs
      limb(60, 40, 7, 62, 5, 4.5),
    ]
    :dinosaur => [
      limb(56, 32, 18, 78, 33, 19),      // body
      limb(46, 30, 12, 0, 18, 3),        // tail
      limb(88, 40, 10, 108, 82, 5.5),    // neck
      limb(111, 85, 7.5, 122, 83, 5.5),  // head
      limb(52, 22, 8, 50, 2, 6.5),       // legs
      limb(82, 22, 8, 84, 2, 6.5),
    ]
    :dove => [
      limb(40, 19, 11, 66, 20, 15),     // body
      limb(72, 24, 10, 86, 32, 9),      // head
      limb(93, 32, 3.5, 103, 30, 1.5),  // beak
      limb(56, 32, 14, 48, 54, 13),     // wing
      limb(48, 54, 13, 33, 79, 4),
      limb(34, 18, 7, 6, 21, 5),  // tail
      limb(34, 17, 7, 8, 9, 5),
    ]
    :cat => [
      limb(24, 33, 14, 60, 33, 14),  // body
      ball(77, 50, 15),              // head
      limb(69, 59, 6, 66, 71, 2),    // ears
      limb(85, 59, 6, 88, 71, 2),
      limb(14, 39, 5.5, 5, 56, 5),  // tail
      limb(5, 56, 5, 9, 78, 5),
      limb(19, 26, 7, 17, 4, 5.5),  // legs
      limb(62, 26, 7, 64, 4, 5.5),
    ]
  }
}
