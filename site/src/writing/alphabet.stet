// A handwritten alphabet, in the paths that strokes.stet reads. y runs up from the baseline. Small
// letters are 8 high, and tall ones 14.

pub table path_of(letter: Char) -> Str? {
  'a'  => "5.5,7 3,8 0.6,6 0,2.5 1.8,0 4.2,1.5 5.6,7.6 | 5.6,2 6.8,0"
  'b'  => "0.3,14 0,0 | 0.6,5 3,8 5.6,6 5.4,2.2 2.8,0 0,0.6"
  'c'  => "5.2,7 3.2,8 0.7,6.2 0.1,2.6 2.2,0 5.5,1.2"
  'd'  => "5.4,6.6 3,8 0.6,6 0,2.5 1.8,0 4.2,1.5 5.6,6; 6,14 5.6,3 6.6,0"
  'e'  => "0.3,3.8 3.6,4.3 5.4,6.2 3.4,8 0.8,6.4 0.1,2.6 2.3,0 5.6,1.2"
  'f'  => "5.6,13 4,14 2.3,12 2,0; 0,7.6 5,8"
  'g'  => "5.5,7 3,8 0.6,6 0,2.8 1.8,0.4 4.2,1.8 5.6,7.6 | 5.4,-2.5 3.4,-6 0.2,-4.6"
  'h'  => "0.3,14 0,0 | 0.8,5 3.4,8 5.3,6.2 5.6,0"
  'i'  => "0.3,8 0.2,2 1,0; 0.3,11.8 0.5,12.2"
  'j'  => "2.8,8 2.8,-2.6 1.6,-6 -0.8,-5; 2.8,11.8 3,12.2"
  'k'  => "0.3,14 0,0; 5,8.2 0.3,3.8 | 2,4.2 5.5,0"
  'l'  => "0.4,14 0.1,3 1.5,0"
  'm'  => "0,8 0,0 | 0.6,5.2 2.6,8 4.2,6.4 4.4,0 | 5,5.2 7,8 8.6,6.4 8.8,0"
  'n'  => "0,8 0,0 | 0.8,5 3.4,8 5.3,6.2 5.6,0"
  'o'  => "3.4,8 0.8,6.6 0.1,2.8 2.4,0 5.2,1.6 5.8,5.4 3.4,8"
  'p'  => "0.2,8 0,-6; 0.3,5 3,8 5.6,6 5.4,2.2 2.8,0 0.2,0.8"
  'q'  => "5.5,7 3,8 0.6,6 0,2.5 1.8,0 4.2,1.5 5.6,7.6 | 5.3,-6 | 7,-4.4"
  'r'  => "0,8 0.1,0 | 0.7,5 2.6,7.8 4.6,7.6"
  's'  => "4.8,7.2 2.6,8 0.5,6.4 2.4,4.2 4.8,2.2 2.8,0 0,0.8"
  't'  => "2,12.4 1.8,2.6 3,0 4.8,0.8; 0,7.8 4.8,8.1"
  'u'  => "0.1,8 0.2,2.2 2,0 4.4,2 5.4,8 | 5.5,2 6.3,0"
  'v'  => "0,8 2.8,0 | 5.8,8"
  'w'  => "0,8 2,0 | 4.4,6.4 | 6.6,0 | 8.8,8"
  'x'  => "0,8 5.4,0; 5.4,8 0,0"
  'y'  => "0.1,8 0.3,2.6 2.1,0.5 4.4,2.2 5.5,8 | 5.3,-2.5 3.3,-6 0.2,-4.6"
  'z'  => "0,8 5.2,8 | 0,0 | 5.6,0"
  'A'  => "0,0 4.2,14 | 8.4,0; 1.4,4.8 7,5"
  'B'  => "0,0 0,14 | 4.4,13.6 6.2,10.8 4.4,8 1.6,7.5 | 5.4,6.8 7.2,3.8 5,0.5 0,0"
  'C'  => "8,12.4 5.2,14 1.4,11.6 0,6.6 1.6,1.6 5,0 8.2,1.8"
  'D'  => "0,0 0,14 | 4.8,13 8,8 6,2 0,0"
  'E'  => "6.8,14 0,14 | 0,0 | 7,0; 0,7.2 5.4,7.2"
  'F'  => "6.8,14 0,14 | 0,0; 0,7.2 5.2,7.2"
  'G'  => "8,12.4 5.2,14 1.4,11.6 0,6.6 1.6,1.6 5,0 8,2 8.5,6 | 4.6,6"
  'H'  => "0,14 0,0; 7.6,14 7.6,0; 0,7 7.6,7"
  'I'  => "2.2,14 2.2,0; 0,14 4.4,14; 0,0 4.4,0"
  'J'  => "5.6,14 5.6,4 3.2,0 0,2.4"
  'K'  => "0,14 0,0; 7,14 0.2,6.4 | 2,7.6 7.6,0"
  'L'  => "0,14 0,0 | 6.6,0"
  'M'  => "0,0 0.8,14 | 5,4 | 9.2,14 | 10,0"
  'N'  => "0,0 0,14 | 7.8,0 | 7.8,14"
  'O'  => "4.6,14 1.2,11.8 0,7 1.2,2.2 4.6,0 8,2.2 9.2,7 8,11.8 4.6,14"
  'P'  => "0,0 0,14 | 4.8,13.5 7,10.2 4.8,6.8 0,6.2"
  'Q'  => "4.6,14 1.2,11.8 0,7 1.2,2.2 4.6,0 8,2.2 9.2,7 8,11.8 4.6,14; 5.4,3.6 9.6,-1.2"
  'R'  => "0,0 0,14 | 4.8,13.5 6.8,10.4 4.6,7.2 0.4,6.8 | 3,6.4 7.4,0"
  'S'  => "7,12.6 4,14 0.8,12.4 1,8.8 6,5.6 6.8,2 3.6,0 0,1.6"
  'T'  => "4.2,14 4.2,0; 0,14 8.4,14"
  'U'  => "0,14 0.2,4 3.8,0 7.4,4 7.6,14"
  'V'  => "0,14 4.2,0 | 8.4,14"
  'W'  => "0,14 2.8,0 | 6,10 | 9.2,0 | 12,14"
  'X'  => "0,14 7.8,0; 7.8,14 0,0"
  'Y'  => "0,14 4,6.6 | 8,14; 4,6.6 4,0"
  'Z'  => "0,14 7.4,14 | 0,0 | 7.8,0"
  '0'  => "3.3,13 0.8,11 0,6.5 0.8,2 3.3,0 5.8,2 6.6,6.5 5.8,11 3.3,13"
  '1'  => "0,10 3,13 | 3,0"
  '2'  => "0.3,10.4 3,13 6,10.8 4.4,6 0,0 | 6.8,0.2"
  '3'  => "0.4,11.6 3.2,13 5.8,10.6 2.6,7.2 | 5.4,6 6.2,2.8 3.2,0 0,1.4"
  '4'  => "3.4,13 0,4.2 | 7.4,4.4; 5.4,9.6 5.2,0"
  '5'  => "6,13 1.2,13 | 0.6,7.2 | 3.6,8 6.2,5.2 4.8,1 2.4,0 0,1.2"
  '6'  => "5.2,13 1.8,10.2 0,4.4 2.6,0 6,2.2 5.4,6.4 2.6,7 0.2,4.6"
  '7'  => "0,13 6.8,13 | 4,7 2.2,0"
  '8'  => "3.3,13 0.7,10.6 3.3,7 6.3,3.2 3.3,0 0,3 3.3,7 5.8,10.6 3.3,13"
  '9'  => "6,11 3.2,13 0.2,10.6 1.4,6.8 4.4,7 6.2,11 | 5.8,5 4.2,0"
  '.'  => "0.2,0.1 0.5,0.4"
  ','  => "0.9,0.8 0.7,-1 -0.3,-2.6"
  ':'  => "0.3,7 0.6,7.3; 0.2,0.6 0.5,0.9"
  '!'  => "0.8,14 0.5,4.6; 0.3,0.1 0.6,0.4"
  '?'  => "0,11.4 2.8,14 5.6,11.6 3.2,7.4 2.6,4.4; 2.4,0.1 2.7,0.4"
  '\'' => "0.8,14 0.2,10.6"
  '-'  => "0,5 4.6,5.3"
  else => none
}
