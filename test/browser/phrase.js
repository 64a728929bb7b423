// The phrase that most tests dance, which has three steps 400 ms apart. Their times are
// in milliseconds from its first repeat's first step.
export const showBegins = -3676;

// When a phrase's steps are stamped, if it's invented as the show begins.
export const invented = (times) => times.map((at) => showBegins + at);

export const phrase = invented([0, 400, 800]);

// When the steps are due in the first four repeats.
export const due = [[0, 376, 752], [1480, 1832, 2184], [2864, 3192, 3520], [4152, 4456, 4760]];

// The first repeat, which is often interrupted before its last step.
export const [firstSteps, lastStep] = [due[0].slice(0, 2), due[0][2]];
