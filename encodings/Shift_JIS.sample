このプログラムは、各支店から送られてきた売上データを集計し、月末に請求書を作成するものです。
起動すると、まず設定ファイルを読み込み、データベースへの接続を確認します。
接続できない場合は、三回まで再試行してからエラーを記録して終了します。
※注意：この関数はスレッドセーフではありません。呼び出し側で排他制御を行ってください。
引数に指定された文字列が空のときは、何もせずに戻ります。戻り値は処理した件数です。
バッファの長さが足りないため、新しい領域を確保してから内容をコピーする。
使い終わったメモリは必ず解放すること。ポインタの初期化を忘れないように。
画面に一覧を表示し、利用者が選択した行の詳細を別のウィンドウで開く。
「登録」ボタンが押されたら、入力された郵便番号、住所、氏名、電話番号を検査する。
顧客コードが重複しています。別の番号を指定して、もう一度やり直してください。
在庫数が発注点を下回った商品について、仕入先ごとに注文伝票を印刷する。
消費税は明細単位ではなく、合計金額に対して計算し、一円未満は切り捨てる。
平成１０年４月２３日　山田　西暦２０００年問題に対応（日付を８桁に変更）
平成１５年９月６日　佐藤　性能改善のため、検索処理を二分探索に書き直した。
理由はよくわからないが、ここで少し待たないと古いプリンタでは最後のページが欠ける。
通信が途中で切断されたときは、受信済みのパケットを破棄して最初から送り直す。
サーバーの応答がありません。ネットワークの状態を管理者に問い合わせてください。
ユーザー名またはパスワードが正しくありません。権限のない操作は実行できません。
一時ファイルを削除できませんでした。ディスクの空き容量とフォルダの属性を調べます。
配列の要素を昇順に並べ替え、最大値、最小値および平均を求めて構造体に格納する。
互換性のために残してあるが、今後は使用しない予定。次の版で廃止すべきかどうか要検討。
割り込みを禁止している間にレジスタの値を退避し、タイマーの周期を設定し直す。
給与計算では、社員の勤務時間、残業手当、交通費、健康保険料と厚生年金を扱います。
東京本社、大阪営業所、名古屋工場、福岡倉庫、札幌支店の順に帳票を出力する。
銀行口座への振込依頼は、前営業日の午後三時までに承認を受けなければならない。
昨日は朝から雨が降っていましたが、夕方には晴れて、窓の外に富士山がきれいに見えました。
駅前の小さな喫茶店で友達と待ち合わせ、来週の旅行について遅くまで話しました。
■機能概要　・追加　・修正　・複写　・参照　・取消　→　結果を保存しますか？　はい／いいえ
【仕様】開始位置、終了位置、有効期限、識別子、優先度、警告、異常、正常、成功、失敗、不明
変数　定数　型　宣言　定義　条件　分岐　繰返し　例外　継承　演算　整数　小数　符号　範囲　形式
ﾌｧｲﾙｶﾞﾐﾂｶﾘﾏｾﾝ｡ ﾃﾞｰﾀｦﾆｭｳﾘｮｸｼﾃｸﾀﾞｻｲ｡ ｴﾗｰｺｰﾄﾞ ﾒｯｾｰｼﾞ ﾊﾞｯﾌｧｻｲｽﾞ ﾌﾟﾛｸﾞﾗﾑ ｼｭｳﾘｮｳ
ﾔﾏﾀﾞ ﾀﾛｳ ｽｽﾞｷ ﾊﾅｺ ｶﾌﾞｼｷｶﾞｲｼｬ ﾌﾘｺﾐ ｷﾝｶﾞｸ ｺｳｻﾞﾊﾞﾝｺﾞｳ ﾕｰｻﾞｰ ﾊﾟｽﾜｰﾄﾞ ﾃｰﾌﾞﾙ ﾚｺｰﾄﾞ ｶｳﾝﾀ ﾁｪｯｸ
