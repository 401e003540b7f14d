// The 365 dreams. Each is grown from its seeds when it's opened, which takes no search.
//
// Friends compare their wax, and a save names a dream's deeds by their positions. So neither the
// seeds nor what grows from them may ever change, and year.tests holds them to that.
import ../nights/chapter { Chapter }
import ./dice { Dice }
import ./layout { Mirrors, draw_layout }
import ./puzzle { draw_puzzle }
import ./telling { tell_dream }

pub const dream_count = 365

pub type DreamNumber = Int where 1 <= it <= dream_count

pub data Seeds { plan: u32, puzzle: u32, least_wax: Size }

pub fn dream(number: DreamNumber) -> Chapter {
  (plan, puzzle, least_wax) = year[number - 1]
  grow("Dream {number}", (number - 1) % 3 + 1, Seeds { plan, puzzle, least_wax })
    else panic("the seeds of dream {number} came to nothing")
}

// Most seeds come to nothing, and give none.
pub fn grow(title: Str, mirrors: Mirrors, seeds: Seeds) -> Chapter? {
  var plan_dice = Dice(seeds.plan), dice = Dice(seeds.puzzle)
  layout = try draw_layout(mirrors, edit plan_dice)
  puzzle = try draw_puzzle(layout, edit dice)
  tell_dream(title, puzzle, seeds.least_wax, edit dice)
}

// Each dream's two seeds and its least wax, as slow/sieve chose them, but with a small one first.
const year: List<(u32, u32, Size)> = [
  (6, 66504, 15), (6269, 80081, 21), (1875, 42969, 32),
  (2, 93216, 20), (221, 73497, 33), (7991, 28119, 37),
  (3, 32070, 23), (266, 21951, 31), (8897, 75059, 34),
  (163, 11212, 13), (345, 11841, 34), (17829, 40111, 41),
  (10, 98806, 20), (527, 37699, 37), (23749, 28721, 38),
  (14, 17423, 19), (549, 65050, 26), (29110, 42637, 37),
  (15, 74516, 17), (688, 8744, 34), (29666, 16685, 41),
  (16, 73968, 23), (868, 31386, 32), (33881, 91427, 38),
  (24, 28886, 20), (973, 2915, 32), (79188, 46162, 38),
  (25, 97711, 23), (1303, 22602, 36), (85826, 82056, 37),
  (29, 33273, 20), (1404, 67742, 34), (90259, 34142, 39),
  (45, 58966, 19), (1478, 34897, 33), (147444, 44486, 39),
  (57, 46546, 23), (1596, 19557, 31), (173057, 35702, 42),
  (61, 63842, 20), (1962, 38495, 28), (204008, 20613, 34),
  (65, 40150, 26), (2334, 121, 36), (234669, 89423, 40),
  (67, 5052, 21), (2395, 96085, 30), (324315, 80460, 38),
  (78, 81743, 32), (2797, 68130, 27), (338002, 44699, 33),
  (81, 53455, 16), (2966, 68653, 25), (562449, 19813, 36),
  (84, 70526, 19), (3134, 52123, 40), (612395, 31925, 39),
  (98, 19655, 24), (3346, 40698, 31), (667311, 44738, 33),
  (101, 42581, 27), (3578, 22086, 26), (668601, 22216, 42),
  (107, 36755, 25), (3603, 27163, 34), (695786, 32119, 40),
  (130, 14413, 18), (4072, 86487, 25), (748209, 90805, 39),
  (147, 77725, 27), (4106, 93, 29), (824708, 26956, 42),
  (151, 94827, 21), (4156, 82750, 36), (927124, 31421, 40),
  (152, 81977, 22), (4371, 49628, 26), (1036428, 82745, 39),
  (0, 64658, 21), (4822, 97208, 28), (1041546, 21770, 38),
  (174, 27878, 22), (4826, 1935, 34), (1539544, 38761, 41),
  (192, 28936, 28), (4975, 74910, 32), (1645001, 7336, 38),
  (195, 20797, 21), (5335, 80550, 33), (1694646, 58345, 42),
  (231, 4134, 28), (5603, 40222, 26), (1738859, 60520, 40),
  (233, 99182, 21), (5616, 75455, 26), (1875908, 2528, 38),
  (240, 16188, 20), (5983, 9830, 36), (1922057, 47846, 36),
  (249, 3811, 26), (6035, 57705, 39), (2137848, 24299, 39),
  (252, 52372, 23), (6173, 26206, 31), (2974527, 31336, 35),
  (261, 30262, 23), (6179, 77141, 33), (3210747, 86973, 40),
  (280, 7147, 20), (159, 41081, 30), (3292716, 85348, 40),
  (300, 47968, 17), (6348, 70942, 35), (3384430, 48483, 32),
  (309, 74023, 35), (6353, 429, 36), (3635898, 65996, 36),
  (312, 72342, 22), (6497, 1316, 26), (4321915, 35515, 42),
  (320, 7799, 18), (6726, 62989, 29), (5378437, 57758, 38),
  (325, 17106, 30), (6886, 75881, 36), (5651390, 42617, 37),
  (326, 1216, 28), (6904, 60061, 36), (5734153, 26102, 42),
  (337, 38101, 30), (6919, 48773, 30), (5826850, 10797, 39),
  (342, 69656, 18), (7008, 3639, 39), (6533439, 16877, 40),
  (362, 21593, 23), (7342, 75046, 30), (6561253, 36677, 41),
  (370, 91943, 21), (7564, 36465, 28), (6602526, 3021, 35),
  (386, 54936, 28), (7619, 30946, 30), (9048613, 87467, 37),
  (394, 60982, 29), (7761, 15238, 38), (10233107, 85514, 42),
  (395, 85494, 24), (7946, 69158, 32), (10336364, 11957, 36),
  (400, 75962, 27), (7969, 93420, 41), (10429564, 38092, 39),
  (405, 26486, 23), (8236, 4801, 25), (11920274, 7460, 41),
  (409, 5075, 25), (8367, 37642, 35), (13671740, 149, 40),
  (410, 61620, 19), (8565, 23086, 23), (28466456, 52473, 38),
  (413, 5920, 30), (8694, 94592, 27), (43172419, 14649, 41),
  (448, 2600, 19), (8794, 86129, 35), (49009192, 78378, 35),
  (468, 48586, 21), (8795, 10143, 29), (51132649, 7677, 37),
  (475, 91806, 30), (8995, 38289, 35), (60214026, 746, 41),
  (524, 48842, 24), (9220, 33284, 37), (71628833, 79248, 42),
  (530, 74767, 22), (9456, 67196, 34), (81931814, 54339, 40),
  (564, 83111, 18), (9607, 14488, 28), (97611107, 87953, 40),
  (570, 6027, 25), (9820, 47905, 30), (120954673, 67942, 40),
  (574, 37506, 24), (9893, 64150, 37), (162491426, 74105, 38),
  (575, 35630, 22), (10159, 24078, 39), (555109464, 67875, 42),
  (576, 45778, 22), (10186, 12868, 40), (94894, 81763, 38),
  (602, 74778, 21), (10317, 21526, 31), (124583, 22328, 36),
  (606, 1719, 28), (11419, 48116, 36), (410604, 73531, 40),
  (610, 88722, 24), (11483, 80780, 30), (498132, 17032, 40),
  (617, 92031, 22), (11512, 94193, 30), (573671, 14712, 40),
  (645, 95219, 26), (11618, 56926, 39), (814699, 44103, 38),
  (669, 53720, 24), (11818, 5779, 35), (1724572, 48050, 40),
  (684, 33750, 25), (12008, 16364, 26), (2352236, 41070, 37),
  (687, 44460, 21), (12087, 14242, 25), (3092425, 74803, 36),
  (691, 43253, 25), (12196, 24682, 36), (5290519, 44785, 34),
  (693, 65080, 35), (12276, 12770, 37), (5562862, 11348, 40),
  (697, 51275, 29), (12542, 6438, 23), (11300525, 66905, 35),
  (747, 30393, 27), (12593, 2821, 28), (14335214, 33260, 37),
  (748, 50153, 25), (12699, 82965, 35), (44435986, 7846, 40),
  (753, 6354, 21), (12976, 425, 29), (67159117, 92183, 39),
  (755, 56408, 23), (13023, 1601, 28), (168938, 58131, 39),
  (761, 31523, 25), (13874, 45752, 34), (198777, 4392, 37),
  (847, 99155, 29), (13907, 66405, 32), (203000, 5038, 40),
  (848, 47494, 25), (14083, 8484, 35), (1424621, 56305, 34),
  (855, 35787, 21), (14145, 16951, 30), (1747613, 53726, 40),
  (857, 94722, 22), (14387, 1711, 32), (1889230, 89390, 41),
  (870, 2452, 24), (14544, 25976, 24), (2972508, 35684, 39),
  (880, 81480, 28), (15007, 88368, 38), (9987044, 32855, 42),
  (893, 14271, 31), (15201, 29821, 28), (12266273, 40483, 36),
  (920, 33894, 21), (15564, 35365, 36), (22680390, 309, 41),
  (943, 91605, 25), (16617, 96678, 33), (83026918, 63320, 38),
  (1010, 88846, 22), (17396, 60564, 24), (88418792, 8448, 37),
  (1020, 72546, 25), (17815, 86093, 32), (199416812, 29334, 42),
  (1030, 11110, 29), (17992, 91933, 42), (372521024, 68190, 39),
  (1033, 78138, 27), (18630, 85226, 34), (498101, 75234, 41),
  (1044, 60385, 32), (18678, 97236, 31), (1561214, 56953, 41),
  (1068, 53070, 20), (18693, 21942, 33), (1966352, 54663, 42),
  (1073, 65406, 17), (19041, 92852, 26), (2011693, 21379, 41),
  (1087, 36638, 17), (19058, 80178, 37), (2063325, 93324, 41),
  (1100, 12856, 25), (19685, 44908, 24), (4519311, 70276, 36),
  (1119, 39650, 32), (19759, 40588, 39), (5013658, 79257, 36),
  (1144, 51646, 22), (19845, 89647, 34), (7899268, 34443, 40),
  (1147, 49586, 25), (21166, 86983, 21), (63232922, 38620, 35),
  (1153, 58273, 17), (21657, 16343, 30), (117373363, 25824, 41),
  (1173, 16189, 26), (21726, 34886, 27), (489624650, 50855, 38),
  (1179, 90669, 21), (21865, 94866, 25), (549748159, 28348, 40),
  (1189, 48870, 27), (21875, 30518, 27), (958337, 18775, 37),
  (1194, 25436, 37), (22016, 86563, 28), (1337931, 75497, 40),
  (1209, 90175, 20), (22142, 29270, 32), (4949838, 82132, 40),
  (1214, 89795, 27), (23513, 65069, 26), (6398725, 84501, 41),
  (1245, 71353, 28), (23536, 13400, 32), (7553482, 9880, 40),
  (1266, 6864, 29), (23610, 52581, 38), (10758038, 36607, 36),
  (1267, 45542, 23), (23749, 1129, 34), (14024418, 53055, 40),
  (1285, 87657, 25), (23967, 34440, 30), (239469142, 61252, 38),
  (1302, 47838, 19), (24491, 36677, 38), (277209229, 79450, 42),
  (1338, 50045, 15), (25040, 55539, 35), (985265, 34006, 37),
  (1339, 14370, 22), (25194, 25840, 29), (1356421, 33726, 40),
  (1340, 96626, 23), (25222, 23109, 35), (1544583, 61553, 35),
  (1373, 72266, 18), (26077, 51122, 40), (8095293, 57764, 42),
  (1379, 83738, 19), (26611, 83440, 31), (12374025, 97005, 37),
  (1386, 12324, 27), (27875, 24946, 34), (24553726, 22161, 39),
  (1394, 68741, 23), (27889, 4737, 35), (2104091, 44712, 41),
  (1402, 15410, 30), (28151, 16241, 35),
]
