The Midnight Library | Matt Haig | comfort | book | Every life she might have lived, shelved and waiting.
Lessons in Chemistry | Bonnie Garmus | comfort | flask | A chemist takes over a cookery show, and refuses to simper.
A Man Called Ove | Fredrik Backman | comfort | cat | The street's worst grump is ambushed by his neighbors.
Anne of Green Gables | L. M. Montgomery | comfort | flower | They sent for a boy, and got a girl who never stops talking.
I Capture the Castle | Dodie Smith | comfort | castle | A diary of first love, begun in the kitchen sink.
Cold Comfort Farm | Stella Gibbons | comfort | wheat | A sensible young woman tidies up her doom-laden cousins.
The Code of the Woosters | P. G. Wodehouse | comfort | wine | One silver cow creamer, and only Jeeves can help.
84, Charing Cross Road | Helene Hanff | comfort | mail | Twenty years of letters between a reader and her bookshop.
The Thursday Murder Club | Richard Osman | crime | cup | Four retirees take on a murder, with breaks for cake.
The Murder of Roger Ackroyd | Agatha Christie | crime | phone | Poirot retires to grow marrows. Let nobody tell you the end.
Gaudy Night | Dorothy L. Sayers | crime | scholar | Poison-pen letters at Oxford, and a courtship of equals.
The Daughter of Time | Josephine Tey | crime | crown | A bedridden detective reopens the case of Richard III.
Gone Girl | Gillian Flynn | crime | key | A wife vanishes, and both halves of the marriage are lying.
The Talented Mr. Ripley | Patricia Highsmith | crime | sun | You will be ashamed of how much you want him to get away.
The Big Sleep | Raymond Chandler | crime | rain | Rain, blackmail and the best similes in Los Angeles.
Tinker Tailor Soldier Spy | John le Carré | crime | glasses | A quiet man reads old files until he finds a traitor.
The Name of the Rose | Umberto Eco | history | flame | Murder in an abbey whose library is a labyrinth.
Wolf Hall | Hilary Mantel | history | crown | The Tudor court, from just behind Thomas Cromwell's eyes.
Hamnet | Maggie O'Farrell | history | feather | A Stratford mother, her son, and the play that took his name.
A Gentleman in Moscow | Amor Towles | history | bell | A count is sentenced to life in a grand hotel.
Master and Commander | Patrick O'Brian | history | ship | A great friendship puts to sea. The rigging can be skimmed.
The Song of Achilles | Madeline Miller | history | sword | The Trojan War, told by the man who loved its hero.
I, Claudius | Robert Graves | history | temple | The family fool outlives the deadliest family in Rome.
Pachinko | Min Jin Lee | history | train | Four generations of a Korean family make a life in Japan.
Pride and Prejudice | Jane Austen | classics | heart | Two clever people are wrong about each other.
Jane Eyre | Charlotte Brontë | classics | bird | A governess keeps her self-respect in a house with a secret.
Rebecca | Daphne du Maurier | classics | key | The first wife is dead, and still runs the house.
The Woman in White | Wilkie Collins | classics | ghost | The thriller that kept the Victorians up at night.
Frankenstein | Mary Shelley | classics | lightning | The monster is eloquent, and he has a point.
Middlemarch | George Eliot | classics | tree | A whole town, and every soul in it understood.
Anna Karenina | Leo Tolstoy | classics | train | One affair, one marriage, and a good deal of mowing.
War and Peace | Leo Tolstoy | classics | sword | Five families and Napoleon. It's more gossipy than it looks.
Crime and Punishment | Fyodor Dostoevsky | classics | axe | You know who did it. The question is whether he can bear it.
The Brothers Karamazov | Fyodor Dostoevsky | classics | scales | A murdered father, his sons, and God in the dock.
Moby-Dick | Herman Melville | classics | fish | All that can be known about a whale, and one thing that can't.
The Odyssey | Homer | classics | ship | The long way home, with monsters.
Normal People | Sally Rooney | literary | heart | Two students keep almost saying what they mean.
The Secret History | Donna Tartt | literary | temple | A class in Greek takes its studies much too far.
The Remains of the Day | Kazuo Ishiguro | literary | clock | A perfect butler takes a drive, and looks back too late.
Never Let Me Go | Kazuo Ishiguro | literary | music | Fond memories of a school where something was very wrong.
Dubliners | James Joyce | literary | snowflake | Fifteen short stories, and snow falling on the last.
Mrs Dalloway | Virginia Woolf | literary | flower | One June day in London, passed from mind to mind.
Ulysses | James Joyce | literary | key | One June day in Dublin, told in every way there is.
Beloved | Toni Morrison | literary | ghost | A mother has escaped slavery, but her house remembers.
One Hundred Years of Solitude | Gabriel García Márquez | literary | sun | Seven generations, many miracles, and very few first names.
Ficciones | Jorge Luis Borges | literary | infinity | Infinite libraries and forking paths, a few pages each.
The Master and Margarita | Mikhail Bulgakov | literary | cat | The Devil visits Moscow, and brings his cat.
The Hobbit | J. R. R. Tolkien | fantasy | mountain | A homebody leaves without his handkerchief, and meets a dragon.
A Wizard of Earthsea | Ursula K. Le Guin | fantasy | ship | A proud young mage is hunted by his own shadow.
Guards! Guards! | Terry Pratchett | fantasy | shield | The city's worst policemen try to arrest a dragon.
Circe | Madeline Miller | fantasy | moon | The witch of the Odyssey gives her side.
Piranesi | Susanna Clarke | fantasy | waves | A gentle man keeps notes in an endless house with tides.
Jonathan Strange & Mr Norrell | Susanna Clarke | fantasy | bird | Magic returns to England, with manners and footnotes.
The Hitchhiker's Guide to the Galaxy | Douglas Adams | science | planet | The Earth is demolished, and there's no decent tea.
The Martian | Andy Weir | science | rocket | Stranded on Mars with potatoes and arithmetic.
Dune | Frank Herbert | science | sun | A desert planet, a reluctant messiah, and enormous worms.
The Left Hand of Darkness | Ursula K. Le Guin | science | snowflake | An envoy crosses the ice with someone he has misjudged.
Station Eleven | Emily St. John Mandel | science | theater | After the world ends, the actors go on touring.
Exhalation | Ted Chiang | science | hourglass | Nine thought experiments, each with a heart in it.
Neuromancer | William Gibson | science | chip | A burnt-out hacker takes one last job.
A Short History of Nearly Everything | Bill Bryson | nonfiction | globe | How we know what we know, and the oddballs who found out.
My Family and Other Animals | Gerald Durrell | nonfiction | turtle | A boyhood on Corfu, with scorpions in the matchbox.
H is for Hawk | Helen Macdonald | nonfiction | feather | A grieving daughter trains a goshawk.
Braiding Sweetgrass | Robin Wall Kimmerer | nonfiction | leaf | A botanist asks what plants have to teach.
On the Origin of Species | Charles Darwin | nonfiction | turtle | One long argument, starting with pigeons.
Into Thin Air | Jon Krakauer | nonfiction | mountain | A terrible night on Everest, by someone who came down.
Endurance | Alfred Lansing | nonfiction | anchor | Shackleton loses his ship, and none of its men.
Gödel, Escher, Bach | Douglas Hofstadter | nonfiction | infinity | How a loop becomes a mind, with fugues and a tortoise.
