// The family's lines and the park's scenery. Nothing here affects the rules.
import ./park { Place }
import ./pupil { Child }

pub const opening = "Saturday. One park, one bicycle, three children, and a father who last ran in "
  + "the spring, for a bus, and missed it. You said you would not let go. Everybody heard you."

pub table introduction(child: Child) -> Str {
  :mabel  => "Mabel, who is eight and intends to be a judge, inspects the brakes and gets on."
  :otto   => "Otto, who is six and mostly facts, gets on at the second attempt."
  :winnie => "Winnie, who is five, informs you that the bicycle is a horse called Gravy."
}

pub table scenery(place: Place) -> Str {
  :bowling_green  => "Four people in white are watching a ball slow down."
  :rose_garden    => "Not a sound but one bee, and he's on his break."
  :long_meadow    => "Still, golden, and longer than you remember."
  :bandstand      => "Under the plane trees, a brass band is wrestling a waltz to the floor."
  :railway_arch   => "It's dark in here, and the 2:40 is going over the top."
  :weir           => "The water roars away under the willows."
  :lime_walk      => "Green, dim and as silent as a church."
  :chestnuts      => "Deep shade. You could hear a conker drop."
  :yew_hedge      => "Twelve feet of solid gloom, in which nothing has stirred since 1890."
  :duck_pond      => "You squint into the glare. Forty ducks are disputing one crust."
  :playground     => "Sun in your eyes, and somebody's birthday party at full volume."
  :sundial        => "You run straight into the dazzle. A man is asleep under a newspaper."
  :football_pitch => "The under-nines are losing, and their parents have advice."
  :aviary         => "In the shadow of the cages, a parrot is doing a car alarm."
  :keepers_shed   => "Behind the shed, the keeper is blowing one leaf around with an engine."
  :orangery       => "Tall dark windows slide by, with the whole path in them."
  :palm_house     => "Sprinklers drum behind a wall of glass, as good as any mirror."
  :pavilion       => "One last row of windows. Beyond it, in a blaze of light, the van."
}

pub fn chatter(child: Child) -> List<Text> {
  match child {
    :mabel => [
      "For the record, I did not ask to learn this.",
      "Priya learned in one day. But her father plays squash.",
      "If I fall off, is that your fault or the council's?",
      "That dog is off its lead. I'm making a note.",
      "Technically, bedtime is only a custom.",
      "Mum says you did a half marathon. Which half?",
      "I've been thinking about my pocket money, and so should you.",
      "Otto had a longer go than me. I counted.",
      "When I'm a judge you can visit, but you'll have to stand up.",
      "You said 'five more minutes' nineteen minutes ago.",
      "Is a promise still binding if the person is all red?",
      "That sign says No Cycling. Oh. No, it says No Kites. Carry on.",
      "I'd like it noted that I'm steering.",
      "The tooth fairy has your handwriting. I'm only mentioning it.",
      "Two scoops would be fair. Three would be an apology.",
      "I'm not scared. I'm being thorough.",
    ]
    :otto => [
      "Did you know a wombat's poo is square?",
      "An octopus has three hearts. You could do with one of those.",
      "A cheetah can only run for a minute. Then it has to lie down. Like you.",
      "Sharks are older than trees. Are you older than trees?",
      "I swallowed a fly. That's protein.",
      "A T. rex couldn't ride this. Arms.",
      "If the sun went out we'd get eight more minutes of park.",
      "Snails have thousands of teeth. I've got nineteen and a loose one.",
      "Your skeleton is wet. Right now.",
      "There's a worm in my pocket. He's called Alan. He likes the speed.",
      "On the moon you'd only weigh as much as me, nearly.",
      "Some turtles breathe through their bottoms. Have you tried that?",
      "Has anyone seen a worm? I had a worm.",
      "Ostriches can run for half an hour, and they're not even dads.",
      "Birds are dinosaurs, so that's a dinosaur eating a chip.",
      "We're going round the sun AND the park.",
    ]
    :winnie => [
      "Giddy up, Gravy. Not you, Daddy.",
      "Gravy says you're heavy.",
      "I'm going to marry that dog.",
      "This is my song. It hasn't got an end. LAAA la la la la...",
      "When I'm old and you're a baby, I'll push YOU.",
      "Gravy only eats doorbells.",
      "Hello, tree! Hello, bin! Hello, other bin!",
      "My shoes are on the wrong feet, but they're my only feet.",
      "I'm the queen, and you're the queen's tired man.",
      "I needed a wee, but now it's fine.",
      "Gravy used to be in the police.",
      "Why is your face that color? Can I have it for my bedroom?",
      "I can go faster if I scream. Do you want to see?",
      "That cloud looks like a different cloud.",
      "Gravy's having a baby. It's a scooter.",
      "I love you the same as cheese.",
    ]
  }
}

pub type Tone = at_ease | wary | on_edge

pub table question(child: Child, tone: Tone) -> Str {
  _       | :at_ease => "Have you still got me?"
  :mabel  | :wary    => "Just to confirm. Have you still got me?"
  :mabel  | :on_edge => "Think carefully, Father. Have you STILL got me?"
  :otto   | :wary    => "Um. Dad? Have you still got me?"
  :otto   | :on_edge => "Dad. Dad. DAD. Have you still got me?"
  :winnie | :wary    => "Daddy? Gravy wants to know. Have you still got me?"
  :winnie | :on_edge => "DAAAADDY. Have you still got me?"
}

pub fn accusations(child: Child) -> List<Text> {
  match child {
    :mabel => [
      "You are ALL THE WAY OVER THERE.",
      "That is perjury.",
      "Show me your hands. Both of them. I see.",
      "I shall be telling Mum, in writing.",
    ]
    :otto => [
      "Your arms aren't THAT long!",
      "Even crocodiles look after their babies!",
      "You said a fact and it wasn't a fact!",
      "You're really small. That means you're far away!",
    ]
    :winnie => [
      "BAD Daddy. Gravy, don't look at him.",
      "Your hands are EMPTY and your pants are on FIRE.",
      "You're not coming to my wedding.",
      "I'm putting you in the dungeon.",
    ]
  }
}

pub const reassurances: List<Text> = [
  "Still got you!",
  "Of course I have!",
  "Right here!",
  "Like a limpet!",
  "Yes! Eyes front!",
  "Would I let go?",
  "Got you. Keep pedaling!",
]

pub const promises: List<Text> = [
  "I promise.",
  "Cross my heart, what's left of it.",
  "I swear on your mother's good scissors.",
]

pub const denials: List<Text> = ["No. That's all you.", "Actually, no.", "Not as such."]

pub const calls: List<Text> = [
  "You're putting that on.",
  "Nice try.",
  "I've seen better on the telly.",
]

pub const wounds: List<Text> = [
  "You say nothing. You let your eyebrows say it.",
  "\"My own child,\" you tell a passing spaniel.",
  "\"No, no. You were right to check,\" you say, in a small, brave voice.",
  "You press your free hand to your heart, which needed it anyway.",
  "\"I cut your toast into triangles,\" you whisper.",
  "You gaze into the distance like a man on a stamp.",
  "\"And after I sat through the recorder concert,\" you sigh.",
]

pub const blushes: List<Text> = [
  "\"How did you KNOW?\"",
  "\"It was a practice one,\" says a small voice.",
  "The back of that neck is going slowly pink.",
]

pub const outrages: List<Text> = [
  "\"That was a REAL one!\"",
  "\"I nearly DIED, and you did a voice!\"",
  "\"I'm telling Mum you said that.\"",
]

pub const pardons: List<Text> = [
  "\"Well. At least you said.\"",
  "\"That doesn't count, then. But thank you for telling me.\"",
  "\"On my OWN? Don't do it again. How far was it?\"",
]

pub const holding: List<Text> = [
  "You lumber on, bent double.",
  "The pedal finds your shin again.",
  "Your back sends a note of complaint.",
  "A jogger gives you a look of real pity.",
  "On you go, at the height of a much shorter man.",
]

pub const coasting: List<Text> = [
  "The bicycle sails on with nobody attached.",
  "You jog along with one arm out, holding some air.",
  "Look at that. Just look at that. Don't say anything.",
  "You straighten up for the first time since lunch.",
  "A woman on a bench sees everything. You put a finger to your lips.",
  "It stays up. It actually stays up.",
]

pub const landings: List<Text> = [
  "a hedge",
  "a heap of grass cuttings",
  "somebody's picnic",
  "a large and forgiving Labrador",
  "the municipal begonias",
]
