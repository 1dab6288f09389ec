// The drawings on the pads, in the paths that strokes.stet reads. y runs up.

pub const lighthouse = """
  9,2 12,26 | 18,26 | 21,2; 10.5,26 19.5,26; 12.6,26 12.6,32; 17.4,26 17.4,32;
  11,32 15,36.5 | 19,32 | 11,32; 11.2,20 19.2,17; 10.3,13 20.1,10; 13.6,2 13.8,6 15,7 16.2,6 16.4,2;
  9,30.5 0,34; 9,28.5 0,27; 21,30.5 30,34; 21,28.5 30,27; 1,0 5,2.4 10,1.6 15,2 21,1.6 25,2.6 29,0
  """

pub const boat = """
  2,8 5,3 | 25,3 | 29,8 | 2,8; 8,8 8,13 | 22,13 | 22,8; 13,13 13.5,17.5 | 17,17.5 | 17,13;
  11,10.5 12.4,10.5; 14.4,10.5 15.8,10.5; 17.8,10.5 19.2,10.5; 15,20 12,22 9,20.6 6,22.6 3,21.6;
  0,0 3,1 6,-0.6 9,1 12,-0.6 15,1 18,-0.6 21,1 24,-0.6 27,1 30,0
  """

pub const ring = """
  11,15 5.6,12.6 3.6,7.5 5.8,2.2 11,0 16.2,2.2 18.4,7.5 16.4,12.6 11,15;
  11,15 6,20 | 8.4,23 | 13.6,23 | 16,20 | 11,15; 6,20 16,20; 3.6,22.6 0.6,24.6; 18.4,22.6 21.4,24.6;
  11,25.4 11,28.6
  """

pub const cake = """
  3,2 3,12 | 27,12 | 27,2; 0,2 30,2; 7,12 7,20 | 23,20 | 23,12; 3,9.6 6,7 9,9.4 12,7 15,9.4 18,7 21,9.4
  24,7 27,9.6; 11,20 11,25; 15,20 15,26; 19,20 19,25; 11,27 10.7,29; 15,28 15.3,30; 19,27 19.3,29;
  7,17.4 11,15.6 15,17.4 19,15.6 23,17.4
  """

pub const cat = """
  6.6,16 6,25 | 11.6,20.6 | 15,21.2 18.4,20.6 | 24,25 | 23.4,16 | 23.6,9.6 20,4.6 15,3.2 10,4.6 6.4,9.6
  6.6,16; 9.8,14 11.4,15.4 13,14; 17,14 18.6,15.4 20.2,14; 15,11.4 15,9.4 | 13.4,7.6 11.8,8.6;
  15,9.4 16.6,7.6 18.2,8.6; 8.6,10.8 0,12.4; 8.8,8.8 0.6,6.6; 21.4,10.8 30,12.4; 21.2,8.8 29.4,6.6
  """

pub const spectacles = """
  7,9 2.8,7.6 2,3.6 6.6,0 11.4,3.4 10.8,7.6 7,9; 22,9 18.2,7.6 17.6,3.4 22.4,0 27,3.6 26.2,7.6 22,9;
  11.4,6 14.5,7.6 17.6,6; 2,6 4.4,13 8,17 10,15; 27,6 29.4,13 33,17 35,15
  """

pub const floor_plan = """
  6,0 0,0 | 0,24 | 34,24 | 34,0 | 12,0; 13,24 13,15; 0,11 7,11; 22,0 22,10 | 27,10;
  9,-2 9,1; 9.4,3.6 10.4,6; 12,8.4 14.4,10.4; 16.6,12.4 18.6,14.4; 20.6,16 23,17.2;
  25.6,21 31,15.4; 31,21 25.6,15.4
  """

pub const painting = """
  0,0 0,28 | 24,28 | 24,0 | 0,0; 8.6,3 7.6,7 9.6,10.4 | 14.4,10.4 | 16.4,7 15.4,3 | 8.6,3; 12,10.4 12,16.6;
  12,21.6 9.6,19.2 12,16.8 14.4,19.2 12,21.6; 12,23.4 12,25.6; 7.8,19.2 5,19.2; 16.2,19.2 19,19.2;
  9,22.2 7,24.2; 15,22.2 17,24.2; 9,16.2 7,14.2; 15,16.2 17,14.2
  """

pub const key = """
  5,11 1.2,9.2 0,5.6 1.4,1.8 5,0.2 8.6,1.8 10,5.6 8.8,9.2 5,11; 10,5.6 30,5.6 | 30,0.6; 26,5.6 26,2;
  22,5.6 22,0.6
  """

pub const dish = """
  2,24 4,15 11,9.6 21,10 | 2,24; 11.5,17 17,24.6; 12,9.4 7,0 | 20,0 | 15,9; 18.6,28.6 21,27.4 21.6,24.8;
  19.6,32.4 24,30 25.4,25.4; 20.6,36 27,32.6 29,26
  """

pub const planet = """
  7.2,10 8.4,15.4 15,19 21.6,15.6 23,12.6; 8.2,6.2 11.4,2.6 17,2 21.6,5.2 23,9;
  7,11.6 1.6,8 1.4,5.4 8,6 16,8.6 24,12.4 29,16.4 27.4,18 21.6,16.6; 2,18 2,22; 0,20 4,20; 28,1 28,5; 26,3 30,3
  """

pub const microwave = """
  0,2 0,19 | 32,19 | 32,2 | 0,2; 3,5 3,16 | 22,16 | 22,5 | 3,5; 25.4,15.4 29,15.4; 25.4,12 29,12;
  27.2,8.6 25.4,6.8 27.2,5 29,6.8 27.2,8.6; 7.6,10.6 9.4,7.8 15.6,7.8 17.4,10.6 | 7.6,10.6; 4,2 4,0; 28,2 28,0
  """
