// The home's dishes and residents, with the verdict on each dish for each resident.
import ./analysis { Analysis, analyze, describes, is_divided, is_linked, link }
import ./dish { Dish }
import ./names { Names, key }
import ./pantry { Pantry }
import ./resident { Resident }
import ./texture { Texture, special_textures }
import ./verdict {
  Verdict, is_fair, is_left_off, is_never_for, is_wanted_and_safe, judge, leaves_off,
}

// `names` has the key of every ingredient, and then of every dish.
pub data Foods { pantry: Pantry, dishes: List<Dish>, names: Names }

pub type DishId = index of Home.dishes

// A resident is known by their position in `residents`.
pub type Home {
  pub readonly pantry: Pantry,
  // The pantry, with what each dish lists added under its name.
  pub readonly linked: Pantry,
  pub readonly dishes: List<Dish>,
  pub readonly food_names: Names,
  pub readonly residents: List<Resident>,
  pub readonly analyses: List<Analysis>,
  // A row for each dish, with a verdict for each resident.
  verdicts: List<List<Verdict>>,
}
  claim @analyses.size == @dishes.size and @verdicts.size == @dishes.size
  claim is_linked(@linked, @pantry, @dishes)
  claim every at, analysis in @analyses { analysis.key == key(@dishes[at].name) }
  claim every at, analysis in @analyses { describes(analysis, @pantry, @linked, @dishes[at]) }
  claim every at, analysis in @analyses { is_divided(analysis, @pantry, @linked, @dishes[at]) }
  claim every at, row in @verdicts { is_judged(row, @residents, @analyses[at]) }

spec fn is_judged(row: [Verdict], residents: [Resident], dish: Analysis) -> Bool {
  row.size == residents.size and every at, verdict in row { is_fair(verdict, residents[at], dish) }
}

pub fn Home.new(take foods: Foods, take residents: List<Resident>) -> Home {
  claim identical(result.pantry, foods.pantry) and result.dishes == foods.dishes
  claim result.residents == residents

  Foods { pantry, dishes, names } = take foods
  linked = link(pantry, dishes)
  analyses = dishes.map(dish => analyze(pantry, linked, dish))
  verdicts = analyses.map(dish => residents.map(resident => judge(resident, dish)))
  Home { pantry, linked, dishes, food_names: names, residents, analyses, verdicts }
}

// A stand-in is a dish that has only a name. So it suits nobody, and is suggested for no meal.
pub fn Home.add_stand_in(edit self, name: Str) {
  claim @dishes == old @dishes + [Dish { name }]

  dish = Dish { name }
  analysis = analyze(@pantry, @linked, dish)
  @verdicts.push(@residents.map(resident => judge(resident, analysis)))
  @analyses.push(analysis)
  @dishes.push(dish)
}

pub spec fn can_have(home: Home, resident: Int, dish: DishId) -> Bool {
  home.residents.get(resident) is some(person)
    and home.analyses.get(Int(dish)) is some(analysis)
    and is_wanted_and_safe(person, analysis)
}

pub fn Home.verdict(self, resident: Size, dish: DishId) -> Verdict {
  require resident < @residents.size, Int(dish) < @dishes.size
  claim result.is_option == can_have(self, resident, dish)
  claim is_fair(result, @residents[resident], @analyses[Int(dish)])

  @verdicts[Int(dish)][resident]
}

// Whether the dish is an option for the resident with this side left off. `side` is a position in
// the dish's sides.
pub fn Home.goes_without(self, resident: Size, dish: DishId, side: Size) -> Bool {
  require resident < @residents.size, Int(dish) < @dishes.size, side < @dishes[dish].sides.size
  claim result
    == (can_have(self, resident, dish)
      and is_left_off(@analyses[Int(dish)].sides[side], @analyses[Int(dish)], @residents[resident]))

  analysis = @analyses[Int(dish)]
  @verdict(resident, dish).is_option
    and leaves_off(analysis.sides[side], analysis, @residents[resident])
}

pub fn Home.is_known(self, dish: DishId) -> Bool { @analyses[Int(dish)].is_known }

// The textures that the dish can be made in, besides regular.
pub fn Home.textures(self, dish: DishId) -> List<Texture> {
  require Int(dish) < @dishes.size
  claim every texture: Texture {
    result.has(texture)
      == (texture is not :regular and @analyses[Int(dish)].versions[Int(texture)].can_be_made)
  }

  special_textures.filter(texture => @analyses[Int(dish)].version(texture).can_be_made)
}

// The residents on whom the dish gets this verdict.
pub fn Home.who(self, dish: DishId, verdict: Verdict) -> List<Size> {
  require Int(dish) < @dishes.size
  claim result == range_list(0, @residents.size)
    .filter(resident => is_fair(verdict, @residents[resident], @analyses[Int(dish)]))
  claim every resident, person in @residents {
    result.has(resident) == is_fair(verdict, person, @analyses[Int(dish)])
  }

  var found = List<Size>()
  for resident in 0..@residents.size {
    if @verdict(resident, dish) == verdict { found.push(resident) }
  }

  found
}

pub fn Home.never_for(self, dish: DishId) -> List<Size> {
  require Int(dish) < @dishes.size
  claim every resident, person in @residents {
    result.has(resident) == is_never_for(person, @analyses[Int(dish)])
  }

  var found = List<Size>()
  for resident in 0..@residents.size {
    if @verdict(resident, dish).is_barred { found.push(resident) }
  }

  found
}

// The residents who have this food under Avoids, or a group that it belongs to at any depth.
pub fn Home.who_avoids(self, food: Text) -> List<Size> {
  claim every resident, person in @residents {
    result.has(resident) == any name in @pantry.groups.lineage(food) { person.avoids.has(name) }
  }

  names = @pantry.groups.lineage(food)
  var found = List<Size>()
  for resident, person in @residents {
    if names.any(name => person.avoids.has(name)) { found.push(resident) }
  }

  found
}

pub fn Home.count_suited(self, dish: DishId) -> Size {
  require Int(dish) < @dishes.size
  claim result == range_list(0, @residents.size).count(resident => can_have(self, resident, dish))

  @verdicts[Int(dish)].count(verdict => verdict.is_option)
}
