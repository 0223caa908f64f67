path,term
adoptive father,嗣父
adoptive mother,嗣母
adoptive son,嗣子
adoptive daughter,养女
father,父亲
mother,母亲
son,儿子
daughter,女儿
husband,丈夫
wife,妻子
father > father,祖父
father > mother,祖母
mother > father,外祖父
mother > mother,外祖母
father > father > father,曾祖父
father > father > mother,曾祖母
mother > father > father,外曾祖父
mother > father > mother,外曾祖母
father > father > father > father,高祖父
father > father > father > mother,高祖母
son > son,孙子
son > daughter,孙女
daughter > son,外孙
daughter > daughter,外孙女
son > son > son,曾孙
son > son > daughter,曾孙女
daughter > son > son,外曾孙
daughter > son > daughter,外曾孙女
son > son > son > son,玄孙
son > son > son > daughter,玄孙女
elder brother,兄
younger brother,弟
brother,兄弟
elder sister,姐
younger sister,妹
sister,姐妹
mother > elder son,同母兄
mother > younger son,同母弟
mother > son,同母兄弟
mother > elder daughter,同母姐
mother > younger daughter,同母妹
mother > daughter,同母姐妹
elder brother > wife,嫂
younger brother > wife,弟媳
brother > wife,兄弟之妻
elder sister > husband,姐夫
younger sister > husband,妹夫
sister > husband,姐妹之夫
father > elder brother,伯父
father > younger brother,叔父
father > brother,伯叔父
father > elder brother > wife,伯母
father > younger brother > wife,婶母
father > brother > wife,伯叔母
father > sister,姑母
father > sister > husband,姑父
mother > brother,舅父
mother > brother > wife,舅母
mother > sister,姨母
mother > sister > husband,姨父
father > father > elder brother,伯祖父
father > father > younger brother,叔祖父
father > father > brother,伯叔祖父
father > father > elder brother > wife,伯祖母
father > father > younger brother > wife,叔祖母
father > father > brother > wife,伯叔祖母
father > father > sister,姑祖母
father > father > sister > husband,姑祖父
father > mother > brother,舅祖父
father > mother > brother > wife,舅祖母
father > mother > sister,姨祖母
father > mother > sister > husband,姨祖父
father > father > father > elder brother,曾伯祖父
father > father > father > younger brother,曾叔祖父
father > father > father > brother,曾伯叔祖父
father > father > father > sister,曾姑祖母
father > brother > elder son,堂兄
father > brother > younger son,堂弟
father > brother > son,堂兄弟
father > brother > elder daughter,堂姐
father > brother > younger daughter,堂妹
father > brother > daughter,堂姐妹
father > brother > elder son > wife,堂嫂
father > brother > younger son > wife,堂弟媳
father > brother > son > wife,堂兄弟之妻
father > sister > elder son,姑表兄
father > sister > younger son,姑表弟
father > sister > son,姑表兄弟
father > sister > elder daughter,姑表姐
father > sister > younger daughter,姑表妹
father > sister > daughter,姑表姐妹
mother > brother > elder son,舅表兄
mother > brother > younger son,舅表弟
mother > brother > son,舅表兄弟
mother > brother > elder daughter,舅表姐
mother > brother > younger daughter,舅表妹
mother > brother > daughter,舅表姐妹
mother > sister > elder son,姨表兄
mother > sister > younger son,姨表弟
mother > sister > son,姨表兄弟
mother > sister > elder daughter,姨表姐
mother > sister > younger daughter,姨表妹
mother > sister > daughter,姨表姐妹
father > father > brother > elder son,堂伯父
father > father > brother > younger son,堂叔父
father > father > brother > son,堂伯叔父
father > father > brother > elder son > wife,堂伯母
father > father > brother > younger son > wife,堂婶母
father > father > brother > son > wife,堂伯叔母
father > father > brother > daughter,堂姑母
father > father > sister > elder son,表伯父
father > father > sister > younger son,表叔父
father > father > sister > son,表伯叔父
father > father > sister > daughter,表姑母
father > mother > brother > elder son,表伯父
father > mother > brother > younger son,表叔父
father > mother > brother > son,表伯叔父
father > mother > brother > daughter,表姑母
father > mother > sister > elder son,表伯父
father > mother > sister > younger son,表叔父
father > mother > sister > son,表伯叔父
father > mother > sister > daughter,表姑母
father > father > brother > son > elder son,再从兄
father > father > brother > son > younger son,再从弟
father > father > brother > son > son,再从兄弟
father > father > brother > son > elder daughter,再从姐
father > father > brother > son > younger daughter,再从妹
father > father > brother > son > daughter,再从姐妹
brother > son,侄子
brother > daughter,侄女
brother > son > wife,侄媳
brother > daughter > husband,侄女婿
sister > son,外甥
sister > daughter,外甥女
brother > son > son,侄孙
brother > son > daughter,侄孙女
sister > son > son,外甥孙
sister > son > daughter,外甥孙女
brother > son > son > son,曾侄孙
brother > son > son > daughter,曾侄孙女
father > brother > son > son,堂侄
father > brother > son > daughter,堂侄女
father > sister > son > son,表侄
father > sister > son > daughter,表侄女
mother > brother > son > son,表侄
mother > brother > son > daughter,表侄女
mother > sister > son > son,表侄
mother > sister > son > daughter,表侄女
husband > father,公公
husband > mother,婆婆
wife > father,岳父
wife > mother,岳母
son > wife,儿媳
daughter > husband,女婿
son > son > wife,孙媳
son > daughter > husband,孙女婿
son > wife > father,亲家公
son > wife > mother,亲家母
daughter > husband > father,亲家公
daughter > husband > mother,亲家母
husband > elder brother,大伯子
husband > younger brother,小叔子
husband > brother,夫之兄弟
husband > elder sister,大姑子
husband > younger sister,小姑子
husband > sister,夫之姐妹
wife > elder brother,内兄
wife > younger brother,内弟
wife > brother,内兄弟
wife > elder sister,大姨子
wife > younger sister,小姨子
wife > sister,妻之姐妹
husband > brother > wife,妯娌
wife > sister > husband,连襟
husband > brother > son,侄子
husband > brother > daughter,侄女
husband > sister > son,外甥
husband > sister > daughter,外甥女
wife > brother > son,内侄
wife > brother > daughter,内侄女
wife > sister > son,姨甥
wife > sister > daughter,姨甥女
