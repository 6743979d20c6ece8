// Designs to start from in free play.
import random { Rng }
import ./design { Design, Kind, Strength }
import ./form { Form }
import ./patch { Glue, Patch, key, lock }

// Each grows best at its own heat.
pub table Recipe | title: Str  | celsius: Int {
  mosaic         | "Mosaic"    | 76
  lace           | "Lace"      | 60
  quilt          | "Quilt"     | 76
  vines          | "Vines"     | 45
  bracelets      | "Bracelets" | 50
}

pub fn Recipe.design(self) -> Design {
  match self {
    :mosaic => Design {
      kinds: [
        Kind(:hexagon, [some(lock(:yellow)); 6]),
        Kind(:square, [key(:yellow), lock(:blue), key(:yellow), lock(:blue)], share: 3),
        Kind(:triangle, [some(key(:blue)); 3], share: 2),
      ],
    }
    :lace => Design {
      kinds: [
        Kind(:square, [lock(:violet), none, lock(:violet)], share: 3),
        Kind(:triangle, [some(key(:violet)); 3], share: 2),
      ],
    }
    :quilt => Design {
      kinds: [
        Kind(:square, [some(key(:blue)); 4]),
        Kind(:square, [some(key(:yellow)); 4]),
        Kind(:diamond, [lock(:blue), lock(:yellow), lock(:blue), lock(:yellow)], share: 2),
      ],
    }
    :vines => Design {
      kinds: [
        Kind(:square, [key(:green), none, lock(:green)], share: 9),
        Kind(:triangle, [key(:green), lock(:green), lock(:yellow)], share: 2),
        Kind(:triangle, [key(:green), lock(:yellow), lock(:green)], share: 2),
        Kind(:hexagon, [key(:yellow), none, lock(:red), lock(:red), lock(:red)], share: 3),
        Kind(:diamond, [key(:red)], share: 9),
      ],
      strengths: all_strong,
    }
    :bracelets => Design {
      kinds: [
        Kind(:hexagon, [key(:yellow), none, lock(:violet)]),
        Kind(:square, [key(:violet), none, lock(:yellow), lock(:red)]),
        Kind(:triangle, [key(:red)]),
      ],
      strengths: [:strong, :firm, :firm, :firm, :strong],
    }
  }
}

const all_strong = Glue.all.map(_ => Strength.strong)

// A random design, in which every key has a lock to look for.
pub fn surprise(seed: Int) -> Design {
  var rng = random.new(seed)
  var kinds = rng.sample(Form.all, rng.between(2, 3)).map(form => Kind(form))
  glues = rng.sample(Glue.all, kinds.size + 1)
  for at, glue in glues {
    add_patch(edit kinds[at % kinds.size], key(glue), edit rng)
    add_patch(edit kinds[(at + 1) % kinds.size], lock(glue), edit rng)
  }

  Design { kinds }
}

fn add_patch(edit kind: Kind, patch: Patch, edit rng: Rng) {
  bare = List.filled_by(kind.form.sides, edge => edge).filter(edge => kind.patches[edge] is none)
  kind.patches[rng.choice(bare) else panic("no tile gets more than three patches")] = patch
}
