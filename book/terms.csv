path,term,distance
adoptive father,嗣父,
adoptive mother,嗣母,
adoptive son,嗣子,
adoptive daughter,养女,
father,父亲,
mother,母亲,
son,儿子,
daughter,女儿,
husband,丈夫,
wife,妻子,
father > father,祖父,
father > mother,祖母,
mother > father,外祖父,
mother > mother,外祖母,
father > father > father,曾祖父,
father > father > mother,曾祖母,
mother > father > father,外曾祖父,
mother > father > mother,外曾祖母,
father > father > father > father,高祖父,
father > father > father > mother,高祖母,
son > son,孙子,
son > daughter,孙女,
daughter > son,外孙,
daughter > daughter,外孙女,
son > son > son,曾孙,
son > son > daughter,曾孙女,
daughter > son > son,外曾孙,
daughter > son > daughter,外曾孙女,
son > son > son > son,玄孙,
son > son > son > daughter,玄孙女,
elder brother,兄,
younger brother,弟,
brother,兄弟,
elder sister,姐,
younger sister,妹,
sister,姐妹,
mother > elder son,同母兄,
mother > younger son,同母弟,
mother > son,同母兄弟,
mother > elder daughter,同母姐,
mother > younger daughter,同母妹,
mother > daughter,同母姐妹,
elder brother > wife,嫂,
younger brother > wife,弟媳,
brother > wife,兄弟之妻,
elder sister > husband,姐夫,
younger sister > husband,妹夫,
sister > husband,姐妹之夫,
father > elder brother,伯父,
father > younger brother,叔父,
father > brother,伯叔父,
father > elder brother > wife,伯母,
father > younger brother > wife,婶母,
father > brother > wife,伯叔母,
father > sister,姑母,
father > sister > husband,姑父,
mother > brother,舅父,
mother > brother > wife,舅母,
mother > sister,姨母,
mother > sister > husband,姨父,
father > father > elder brother,伯祖父,
father > father > younger brother,叔祖父,
father > father > brother,伯叔祖父,
father > father > elder brother > wife,伯祖母,
father > father > younger brother > wife,叔祖母,
father > father > brother > wife,伯叔祖母,
father > father > sister,姑祖母,
father > father > sister > husband,姑祖父,
father > mother > brother,舅祖父,
father > mother > brother > wife,舅祖母,
father > mother > sister,姨祖母,
father > mother > sister > husband,姨祖父,
father > father > father > elder brother,曾伯祖父,
father > father > father > younger brother,曾叔祖父,
father > father > father > brother,曾伯叔祖父,
father > father > father > sister,曾姑祖母,
father > brother > elder son,堂兄,
father > brother > younger son,堂弟,
father > brother > son,堂兄弟,
father > brother > elder daughter,堂姐,
father > brother > younger daughter,堂妹,
father > brother > daughter,堂姐妹,
father > brother > elder son > wife,堂嫂,
father > brother > younger son > wife,堂弟媳,
father > brother > son > wife,堂兄弟之妻,
father > sister > elder son,姑表兄,
father > sister > younger son,姑表弟,
father > sister > son,姑表兄弟,
father > sister > elder daughter,姑表姐,
father > sister > younger daughter,姑表妹,
father > sister > daughter,姑表姐妹,
mother > brother > elder son,舅表兄,
mother > brother > younger son,舅表弟,
mother > brother > son,舅表兄弟,
mother > brother > elder daughter,舅表姐,
mother > brother > younger daughter,舅表妹,
mother > brother > daughter,舅表姐妹,
mother > sister > elder son,姨表兄,
mother > sister > younger son,姨表弟,
mother > sister > son,姨表兄弟,
mother > sister > elder daughter,姨表姐,
mother > sister > younger daughter,姨表妹,
mother > sister > daughter,姨表姐妹,
father > father > brother > elder son,堂伯父,
father > father > brother > younger son,堂叔父,
father > father > brother > son,堂伯叔父,
father > father > brother > elder son > wife,堂伯母,
father > father > brother > younger son > wife,堂婶母,
father > father > brother > son > wife,堂伯叔母,
father > father > brother > daughter,堂姑母,
father > father > sister > elder son,表伯父,
father > father > sister > younger son,表叔父,
father > father > sister > son,表伯叔父,
father > father > sister > daughter,表姑母,
father > mother > brother > elder son,表伯父,
father > mother > brother > younger son,表叔父,
father > mother > brother > son,表伯叔父,
father > mother > brother > daughter,表姑母,
father > mother > sister > elder son,表伯父,
father > mother > sister > younger son,表叔父,
father > mother > sister > son,表伯叔父,
father > mother > sister > daughter,表姑母,
father > father > brother > son > elder son,再从兄,
father > father > brother > son > younger son,再从弟,
father > father > brother > son > son,再从兄弟,
father > father > brother > son > elder daughter,再从姐,
father > father > brother > son > younger daughter,再从妹,
father > father > brother > son > daughter,再从姐妹,
brother > son,侄子,
brother > daughter,侄女,
brother > son > wife,侄媳,
brother > daughter > husband,侄女婿,
sister > son,外甥,
sister > daughter,外甥女,
brother > son > son,侄孙,
brother > son > daughter,侄孙女,
sister > son > son,外甥孙,
sister > son > daughter,外甥孙女,
brother > son > son > son,曾侄孙,
brother > son > son > daughter,曾侄孙女,
father > brother > son > son,堂侄,
father > brother > son > daughter,堂侄女,
father > sister > son > son,表侄,
father > sister > son > daughter,表侄女,
mother > brother > son > son,表侄,
mother > brother > son > daughter,表侄女,
mother > sister > son > son,表侄,
mother > sister > son > daughter,表侄女,
husband > father,公公,
husband > mother,婆婆,
wife > father,岳父,
wife > mother,岳母,
son > wife,儿媳,
daughter > husband,女婿,
son > son > wife,孙媳,
son > daughter > husband,孙女婿,
son > wife > father,亲家公,
son > wife > mother,亲家母,
daughter > husband > father,亲家公,
daughter > husband > mother,亲家母,
husband > elder brother,大伯子,
husband > younger brother,小叔子,
husband > brother,夫之兄弟,
husband > elder sister,大姑子,
husband > younger sister,小姑子,
husband > sister,夫之姐妹,
wife > elder brother,内兄,
wife > younger brother,内弟,
wife > brother,内兄弟,
wife > elder sister,大姨子,
wife > younger sister,小姨子,
wife > sister,妻之姐妹,
husband > brother > wife,妯娌,
wife > sister > husband,连襟,
husband > brother > son,侄子,
husband > brother > daughter,侄女,
husband > sister > son,外甥,
husband > sister > daughter,外甥女,
wife > brother > son,内侄,
wife > brother > daughter,内侄女,
wife > sister > son,姨甥,
wife > sister > daughter,姨甥女,
father > wife,父之妻,
father > father > wife,祖母,
father > father > father > wife,曾祖母,
father > father > father > father > wife,高祖母,
son > son > son > wife,曾孙媳,
son > son > son > son > wife,玄孙媳,
father > father > father > elder brother > wife,曾伯祖母,
father > father > father > younger brother > wife,曾叔祖母,
father > father > father > brother > wife,曾伯叔祖母,
father > father > father > father > elder brother,高伯祖父,
father > father > father > father > younger brother,高叔祖父,
father > father > father > father > brother,高伯叔祖父,
father > father > father > father > elder brother > wife,高伯祖母,
father > father > father > father > younger brother > wife,高叔祖母,
father > father > father > father > brother > wife,高伯叔祖母,
father > father > father > father > sister,高姑祖母,
father > father > father > brother > elder son,堂伯祖父,
father > father > father > brother > younger son,堂叔祖父,
father > father > father > brother > son,堂伯叔祖父,
father > father > father > brother > elder son > wife,堂伯祖母,
father > father > father > brother > younger son > wife,堂叔祖母,
father > father > father > brother > son > wife,堂伯叔祖母,
father > father > father > brother > daughter,堂姑祖母,
father > father > brother > son > elder son > wife,再从嫂,
father > father > brother > son > younger son > wife,再从弟媳,
father > father > brother > son > son > wife,再从兄弟之妻,
brother > son > son > wife,侄孙媳,
brother > son > son > son > wife,曾侄孙媳,
brother > son > son > son > son,玄侄孙,
brother > son > son > son > son > wife,玄侄孙媳,
brother > son > son > son > daughter,玄侄孙女,
father > brother > son > son > wife,堂侄媳,
father > brother > son > son > son,堂侄孙,
father > brother > son > son > son > wife,堂侄孙媳,
father > brother > son > son > daughter,堂侄孙女,
father > father > brother > son > son > son,再从侄,
father > father > brother > son > son > son > wife,再从侄媳,
father > father > brother > son > son > daughter,再从侄女,
father+,远祖,5+ above
father+ > mother,远祖母,5+ above
father+ > wife,远祖母,5+ above
father+ > elder brother,远伯祖,5+ above
father+ > younger brother,远叔祖,5+ above
father+ > brother,远伯叔祖,5+ above
father+ > elder brother > wife,远伯祖母,5+ above
father+ > younger brother > wife,远叔祖母,5+ above
father+ > brother > wife,远伯叔祖母,5+ above
father+ > sister,远姑祖母,5+ above
son+,远孙,5+ below
son+ > wife,远孙媳,5+ below
son+ > daughter,远孙女,5+ below
brother > son+,远侄孙,5+ below
brother > son+ > wife,远侄孙媳,5+ below
brother > son+ > daughter,远侄孙女,5+ below
father+ > brother > son+,族远祖,5+ above
father+ > brother > son+ > wife,族远祖母,5+ above
father+ > brother > son+ > daughter,族远姑祖母,5+ above
father+ > brother > daughter,族远姑祖母,5+ above
father+ > brother > son+,族高祖父,4 above
father+ > brother > son+ > wife,族高祖母,4 above
father+ > brother > son+ > daughter,族高姑祖母,4 above
father+ > brother > daughter,族高姑祖母,4 above
father+ > brother > son+,族曾祖父,3 above
father+ > brother > son+ > wife,族曾祖母,3 above
father+ > brother > son+ > daughter,族曾姑祖母,3 above
father+ > brother > daughter,族曾姑祖母,3 above
father+ > brother > son+,族祖父,2 above
father+ > brother > son+ > wife,族祖母,2 above
father+ > brother > son+ > daughter,族姑祖母,2 above
father+ > brother > son+ > elder son,族伯,1 above
father+ > brother > son+ > younger son,族叔,1 above
father+ > brother > son+ > son,族伯叔,1 above
father+ > brother > son+ > elder son > wife,族伯母,1 above
father+ > brother > son+ > younger son > wife,族婶母,1 above
father+ > brother > son+ > son > wife,族伯叔母,1 above
father+ > brother > son+ > daughter,族姑母,1 above
father+ > brother > son+ > elder son,族兄,same
father+ > brother > son+ > younger son,族弟,same
father+ > brother > son+ > son,族兄弟,same
father+ > brother > son+ > elder son > wife,族嫂,same
father+ > brother > son+ > younger son > wife,族弟媳,same
father+ > brother > son+ > son > wife,族兄弟之妻,same
father+ > brother > son+ > elder daughter,族姐,same
father+ > brother > son+ > younger daughter,族妹,same
father+ > brother > son+ > daughter,族姐妹,same
father+ > brother > son+,族侄,1 below
father+ > brother > son+ > wife,族侄媳,1 below
father+ > brother > son+ > daughter,族侄女,1 below
father+ > brother > son+,族孙,2 below
father+ > brother > son+ > wife,族孙媳,2 below
father+ > brother > son+ > daughter,族孙女,2 below
father+ > brother > son+,族曾孙,3 below
father+ > brother > son+ > wife,族曾孙媳,3 below
father+ > brother > son+ > daughter,族曾孙女,3 below
father+ > brother > son+,族玄孙,4 below
father+ > brother > son+ > wife,族玄孙媳,4 below
father+ > brother > son+ > daughter,族玄孙女,4 below
father+ > brother > son+,族远孙,5+ below
father+ > brother > son+ > wife,族远孙媳,5+ below
father+ > brother > son+ > daughter,族远孙女,5+ below
husband > father > father,祖父,
husband > father > mother,祖母,
husband > father > father > father,曾祖父,
husband > father > father > mother,曾祖母,
husband > father > father > father > father,高祖父,
husband > father > father > father > mother,高祖母,
husband > father > elder brother,伯父,
husband > father > younger brother,叔父,
husband > father > brother,伯叔父,
husband > father > elder brother > wife,伯母,
husband > father > younger brother > wife,婶母,
husband > father > brother > wife,伯叔母,
husband > father > sister,姑母,
husband > father > father > elder brother,伯祖父,
husband > father > father > younger brother,叔祖父,
husband > father > father > brother,伯叔祖父,
husband > father > father > elder brother > wife,伯祖母,
husband > father > father > younger brother > wife,叔祖母,
husband > father > father > brother > wife,伯叔祖母,
husband > father > father > sister,姑祖母,
husband > father > father > father > elder brother,曾伯祖父,
husband > father > father > father > younger brother,曾叔祖父,
husband > father > father > father > brother,曾伯叔祖父,
husband > father > father > father > sister,曾姑祖母,
husband > father > brother > elder son,堂兄,
husband > father > brother > younger son,堂弟,
husband > father > brother > son,堂兄弟,
husband > father > brother > elder daughter,堂姐,
husband > father > brother > younger daughter,堂妹,
husband > father > brother > daughter,堂姐妹,
husband > father > brother > elder son > wife,堂嫂,
husband > father > brother > younger son > wife,堂弟媳,
husband > father > brother > son > wife,堂兄弟之妻,
husband > father > father > brother > elder son,堂伯父,
husband > father > father > brother > younger son,堂叔父,
husband > father > father > brother > son,堂伯叔父,
husband > father > father > brother > elder son > wife,堂伯母,
husband > father > father > brother > younger son > wife,堂婶母,
husband > father > father > brother > son > wife,堂伯叔母,
husband > father > father > brother > daughter,堂姑母,
husband > father > father > brother > son > elder son,再从兄,
husband > father > father > brother > son > younger son,再从弟,
husband > father > father > brother > son > son,再从兄弟,
husband > father > father > brother > son > elder daughter,再从姐,
husband > father > father > brother > son > younger daughter,再从妹,
husband > father > father > brother > son > daughter,再从姐妹,
husband > brother > son > wife,侄媳,
husband > brother > son > son,侄孙,
husband > brother > son > daughter,侄孙女,
husband > brother > son > son > son,曾侄孙,
husband > brother > son > son > daughter,曾侄孙女,
husband > father > brother > son > son,堂侄,
husband > father > brother > son > daughter,堂侄女,
husband > father > wife,父之妻,
husband > father > father > wife,祖母,
husband > father > father > father > wife,曾祖母,
husband > father > father > father > father > wife,高祖母,
husband > father > father > father > elder brother > wife,曾伯祖母,
husband > father > father > father > younger brother > wife,曾叔祖母,
husband > father > father > father > brother > wife,曾伯叔祖母,
husband > father > father > father > father > elder brother,高伯祖父,
husband > father > father > father > father > younger brother,高叔祖父,
husband > father > father > father > father > brother,高伯叔祖父,
husband > father > father > father > father > elder brother > wife,高伯祖母,
husband > father > father > father > father > younger brother > wife,高叔祖母,
husband > father > father > father > father > brother > wife,高伯叔祖母,
husband > father > father > father > father > sister,高姑祖母,
husband > father > father > father > brother > elder son,堂伯祖父,
husband > father > father > father > brother > younger son,堂叔祖父,
husband > father > father > father > brother > son,堂伯叔祖父,
husband > father > father > father > brother > elder son > wife,堂伯祖母,
husband > father > father > father > brother > younger son > wife,堂叔祖母,
husband > father > father > father > brother > son > wife,堂伯叔祖母,
husband > father > father > father > brother > daughter,堂姑祖母,
husband > father > father > brother > son > elder son > wife,再从嫂,
husband > father > father > brother > son > younger son > wife,再从弟媳,
husband > father > father > brother > son > son > wife,再从兄弟之妻,
husband > brother > son > son > wife,侄孙媳,
husband > brother > son > son > son > wife,曾侄孙媳,
husband > brother > son > son > son > son,玄侄孙,
husband > brother > son > son > son > son > wife,玄侄孙媳,
husband > brother > son > son > son > daughter,玄侄孙女,
husband > father > brother > son > son > wife,堂侄媳,
husband > father > brother > son > son > son,堂侄孙,
husband > father > brother > son > son > son > wife,堂侄孙媳,
husband > father > brother > son > son > daughter,堂侄孙女,
husband > father > father > brother > son > son > son,再从侄,
husband > father > father > brother > son > son > son > wife,再从侄媳,
husband > father > father > brother > son > son > daughter,再从侄女,
husband > father+,远祖,5+ above
husband > father+ > mother,远祖母,5+ above
husband > father+ > wife,远祖母,5+ above
husband > father+ > elder brother,远伯祖,5+ above
husband > father+ > younger brother,远叔祖,5+ above
husband > father+ > brother,远伯叔祖,5+ above
husband > father+ > elder brother > wife,远伯祖母,5+ above
husband > father+ > younger brother > wife,远叔祖母,5+ above
husband > father+ > brother > wife,远伯叔祖母,5+ above
husband > father+ > sister,远姑祖母,5+ above
husband > brother > son+,远侄孙,5+ below
husband > brother > son+ > wife,远侄孙媳,5+ below
husband > brother > son+ > daughter,远侄孙女,5+ below
husband > father+ > brother > son+,族远祖,5+ above
husband > father+ > brother > son+ > wife,族远祖母,5+ above
husband > father+ > brother > son+ > daughter,族远姑祖母,5+ above
husband > father+ > brother > daughter,族远姑祖母,5+ above
husband > father+ > brother > son+,族高祖父,4 above
husband > father+ > brother > son+ > wife,族高祖母,4 above
husband > father+ > brother > son+ > daughter,族高姑祖母,4 above
husband > father+ > brother > daughter,族高姑祖母,4 above
husband > father+ > brother > son+,族曾祖父,3 above
husband > father+ > brother > son+ > wife,族曾祖母,3 above
husband > father+ > brother > son+ > daughter,族曾姑祖母,3 above
husband > father+ > brother > daughter,族曾姑祖母,3 above
husband > father+ > brother > son+,族祖父,2 above
husband > father+ > brother > son+ > wife,族祖母,2 above
husband > father+ > brother > son+ > daughter,族姑祖母,2 above
husband > father+ > brother > son+ > elder son,族伯,1 above
husband > father+ > brother > son+ > younger son,族叔,1 above
husband > father+ > brother > son+ > son,族伯叔,1 above
husband > father+ > brother > son+ > elder son > wife,族伯母,1 above
husband > father+ > brother > son+ > younger son > wife,族婶母,1 above
husband > father+ > brother > son+ > son > wife,族伯叔母,1 above
husband > father+ > brother > son+ > daughter,族姑母,1 above
husband > father+ > brother > son+ > elder son,族兄,same
husband > father+ > brother > son+ > younger son,族弟,same
husband > father+ > brother > son+ > son,族兄弟,same
husband > father+ > brother > son+ > elder son > wife,族嫂,same
husband > father+ > brother > son+ > younger son > wife,族弟媳,same
husband > father+ > brother > son+ > son > wife,族兄弟之妻,same
husband > father+ > brother > son+ > elder daughter,族姐,same
husband > father+ > brother > son+ > younger daughter,族妹,same
husband > father+ > brother > son+ > daughter,族姐妹,same
husband > father+ > brother > son+,族侄,1 below
husband > father+ > brother > son+ > wife,族侄媳,1 below
husband > father+ > brother > son+ > daughter,族侄女,1 below
husband > father+ > brother > son+,族孙,2 below
husband > father+ > brother > son+ > wife,族孙媳,2 below
husband > father+ > brother > son+ > daughter,族孙女,2 below
husband > father+ > brother > son+,族曾孙,3 below
husband > father+ > brother > son+ > wife,族曾孙媳,3 below
husband > father+ > brother > son+ > daughter,族曾孙女,3 below
husband > father+ > brother > son+,族玄孙,4 below
husband > father+ > brother > son+ > wife,族玄孙媳,4 below
husband > father+ > brother > son+ > daughter,族玄孙女,4 below
husband > father+ > brother > son+,族远孙,5+ below
husband > father+ > brother > son+ > wife,族远孙媳,5+ below
husband > father+ > brother > son+ > daughter,族远孙女,5+ below
husband > adoptive son,嗣子,
husband > adoptive daughter,养女,
husband > son,儿子,
husband > daughter,女儿,
husband > son > son,孙子,
husband > son > daughter,孙女,
husband > son > son > son,曾孙,
husband > son > son > daughter,曾孙女,
husband > son > son > son > son,玄孙,
husband > son > son > son > daughter,玄孙女,
husband > son > wife,儿媳,
husband > son > son > wife,孙媳,
husband > son > son > son > wife,曾孙媳,
husband > son > son > son > son > wife,玄孙媳,
husband > son+,远孙,5+ below
husband > son+ > wife,远孙媳,5+ below
husband > son+ > daughter,远孙女,5+ below
