// The phrase that most tests dance, which has three steps 400 ms apart. Times are in milliseconds
// from its first repeat's first step.
export const showBegins = -3676;

// When a phrase's steps are stamped, if it's invented as the show begins.
export const invented = (times) => times.map((at) => showBegins + at);

export const phrase = invented([0, 400, 800]);

// When the steps are due in each repeat.
export const due = [
  [0, 376, 752], [1480, 1832, 2184], [2864, 3192, 3520], [4152, 4456, 4760],
  [5344, 5624, 5904], [6440, 6696, 6952], [7440, 7672, 7904], [8344, 8552, 8760],
];

// Invents heel, toe, heel, and then both play these steps. The letters are for a heel, a toe and a strum.
export const together = (steps, [heel, toe, strum] = "dfj") => ({
  [heel]: [phrase[0], phrase[2], ...steps.filter((_, i) => i % 3 !== 1)],
  [toe]: [phrase[1], ...steps.filter((_, i) => i % 3 === 1)],
  [strum]: steps,
});

// The first repeat, which is often interrupted before its last step.
export const [firstSteps, lastStep] = [due[0].slice(0, 2), due[0][2]];

// The second repeat's last step is the sixth.
export const [fiveSteps, sixthStep] = [due.flat().slice(0, 5), due[1][2]];
