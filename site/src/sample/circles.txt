The Thursday Murder Club | A Man Called Ove | 84, Charing Cross Road | A Gentleman in Moscow | Anne of Green Gables | -Wolf Hall
Anne of Green Gables | I Capture the Castle | Pride and Prejudice | Jane Eyre | My Family and Other Animals | -Moby-Dick
Cold Comfort Farm | The Code of the Woosters | I Capture the Castle | Pride and Prejudice | 84, Charing Cross Road | -Ulysses
The Code of the Woosters | Guards! Guards! | The Hitchhiker's Guide to the Galaxy | The Hobbit | -Dune
The Thursday Murder Club | The Murder of Roger Ackroyd | Gaudy Night | The Daughter of Time | -The Brothers Karamazov
The Murder of Roger Ackroyd | Gone Girl | Rebecca | The Talented Mr. Ripley | -The Name of the Rose
Gone Girl | The Secret History | Normal People | Never Let Me Go | -Middlemarch
The Talented Mr. Ripley | The Secret History | Crime and Punishment | The Big Sleep | -War and Peace
The Big Sleep | Tinker Tailor Soldier Spy | Neuromancer | The Name of the Rose | -Mrs Dalloway
The Daughter of Time | Wolf Hall | I, Claudius | The Name of the Rose | Tinker Tailor Soldier Spy | -Normal People
Hamnet | Wolf Hall | Pachinko | The Song of Achilles | Circe | -Ulysses
Circe | The Song of Achilles | The Odyssey | I, Claudius | -Neuromancer
Jane Eyre | Rebecca | The Woman in White | Frankenstein | Gaudy Night | -Moby-Dick
Pride and Prejudice | Jane Eyre | Middlemarch | The Remains of the Day | -Dune
A Gentleman in Moscow | The Remains of the Day | Pachinko | Anna Karenina | -The Brothers Karamazov
Middlemarch | Anna Karenina | War and Peace | The Brothers Karamazov | -The Midnight Library
Crime and Punishment | The Brothers Karamazov | The Master and Margarita | Moby-Dick | -Lessons in Chemistry
Normal People | Dubliners | Mrs Dalloway | The Remains of the Day | -Ulysses
Dubliners | Ulysses | Mrs Dalloway | The Odyssey | -The Midnight Library
Beloved | One Hundred Years of Solitude | Pachinko | Mrs Dalloway | -The Martian
One Hundred Years of Solitude | Ficciones | The Master and Margarita | Piranesi | The Name of the Rose | -Gone Girl
The Hobbit | A Wizard of Earthsea | Circe | Piranesi | Guards! Guards! | -Ulysses
Jonathan Strange & Mr Norrell | Piranesi | The Woman in White | Master and Commander | -Gödel, Escher, Bach
Dune | The Left Hand of Darkness | A Wizard of Earthsea | The Hobbit | Neuromancer | -War and Peace
Station Eleven | Never Let Me Go | The Left Hand of Darkness | Exhalation | Frankenstein | -Wolf Hall
The Martian | The Hitchhiker's Guide to the Galaxy | A Short History of Nearly Everything | Dune | -Gödel, Escher, Bach
Exhalation | Ficciones | Gödel, Escher, Bach | Neuromancer | -Middlemarch
The Martian | Into Thin Air | Endurance | A Short History of Nearly Everything | -Moby-Dick
Endurance | Master and Commander | Moby-Dick | The Odyssey | -Normal People
My Family and Other Animals | H is for Hawk | Braiding Sweetgrass | Hamnet | -On the Origin of Species
Braiding Sweetgrass | On the Origin of Species | A Short History of Nearly Everything | H is for Hawk | -One Hundred Years of Solitude
