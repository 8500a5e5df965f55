// Ordinary things to fill a tray with, and their pictures. A host may type any other label too.
import random
import ../../share/terms { Label, tray_size }

pub table Theme | label: Str {
  mixed         | "A bit of everything"
  house         | "Around the house"
  kitchen       | "Kitchen"
  outdoors      | "Outdoors"
  hobbies       | "Hobbies"
  suitcase      | "Suitcase"
}

const house = """
  🪑 chair, 🛏️ bed, 🛋️ sofa, 🚪 door, 🕯️ candle, 💡 light bulb, 🧹 broom, 🧺 basket, 🧼 soap
  🧽 sponge, 🛁 bathtub, 🪞 mirror, ⏰ alarm clock, 📺 television, 📻 radio, 🔋 battery, 🔨 hammer
  ✂️ scissors, 📎 paper clip, ✉️ envelope, 📰 newspaper, 🧻 toilet roll, 📦 box, 🐈 cat, 🌵 cactus
  """

const kitchen = """
  🫖 teapot, 🥄 spoon, 🔪 knife, 🍳 frying pan, 🧂 salt, 🥚 egg, 🍞 bread, 🧀 cheese, 🥛 milk
  🍌 banana, 🍎 apple, 🍋 lemon, 🥕 carrot, 🥔 potato, 🧅 onion, 🍯 honey, ☕ coffee, 🧊 ice cube
  🍪 cookie, 🍫 chocolate, 🍕 pizza, 🍿 popcorn, 🥢 chopsticks, 🥫 tin of soup, 🍉 watermelon
  """

const outdoors = """
  🚲 bicycle, 🪜 ladder, 🪣 bucket, 🧱 brick, 🍁 leaf, 🌻 sunflower, 🍄 mushroom, 🐌 snail, 🐝 bee
  🐕 dog, 🦆 duck, 🌳 tree, ☁️ cloud, ⛄ snowman, 🐚 seashell, 🪶 feather, 🪨 rock, 🪵 log, ⛺ tent
  🚌 bus, 🚦 traffic light, 📮 mailbox, 🛒 shopping cart, 🚜 tractor, 🕸️ cobweb
  """

const hobbies = """
  🎸 guitar, 🥁 drum, 🎺 trumpet, 🎹 piano, 🎤 microphone, 🎈 balloon, 🪁 kite, 🧸 teddy bear
  🎲 dice, 🧩 jigsaw, 🃏 playing card, ⚽ football, 🛹 skateboard, ⛸️ ice skate, 🎣 fishing rod
  🖌️ paintbrush, 🖍️ crayon, ✏️ pencil, 🧶 yarn, 📖 book, 🔭 telescope, 🧲 magnet, 🏆 trophy, 🪀 yo-yo
  """

const suitcase = """
  ☂️ umbrella, 🧦 sock, 🧣 scarf, 🧤 gloves, 👒 sun hat, 🥾 boot, 👖 jeans, 🧥 coat, 👔 necktie
  🕶️ sunglasses, ⌚ watch, 💍 ring, 💄 lipstick, 🪥 toothbrush, 🩹 bandage, 🔑 key, 👛 purse
  🎫 ticket, 🗺️ map, 🧭 compass, 🔦 flashlight, 📷 camera, 📱 phone, 🎧 headphones, 🎒 backpack
  """

const everything = "{house}\n{kitchen}\n{outdoors}\n{hobbies}\n{suitcase}"

table Theme.listing(self) -> Str {
  :mixed    => everything
  :house    => house
  :kitchen  => kitchen
  :outdoors => outdoors
  :hobbies  => hobbies
  :suitcase => suitcase
}

data Thing { label: Label, picture: Text }

fn things_in(listing: Str) -> List<Thing> {
  listing.replace("\n", ", ").split_text(", ").list().map(entry => {
    (picture, words) = entry.cut(' ')
    Thing { picture, label: Label.of(words else "") else panic("each picture has a label") }
  })
}

const all_things = things_in(everything)

pub fn picture_of(label: Str) -> Text? {
  wanted = label.trim().lower_ascii()
  all_things.first_where(thing => thing.label == wanted)?.picture
}

// Returns a trayful of different labels, picked at random.
pub fn Theme.draw(self) -> List<Label> {
  var picker = random.new(Random.below(1 << 50))
  picker.sample(things_in(@listing()), tray_size).map(thing => copy thing.label)
}

test "every theme fills a tray with different labels" {
  expect Set.of(each(Theme.all).draw()).size == tray_size
  expect Set.of(all_things.map(thing => copy thing.label)).size == all_things.size
}

expect picture_of(" Teddy Bear") == some("🧸")
expect picture_of("Grandma's vase") is none
